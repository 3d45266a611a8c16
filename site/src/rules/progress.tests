import ./resting { Care }
import ./samples { good_weeks, idle_week, make, summer_of }
import ./season { set_weeks }
import ./stalls { Stalls }

test "a step at the wrong time isn't kept" {
  var progress = Progress {}
  expect not progress.apply(:play(:night(Stalls())), copy progress)
  expect progress == Progress {}
}

test "a ribbon goes to the set week that was won, and outlasts a later loss" {
  var progress = Progress {}
  for care in [Care { brushed: :custard, shaded: :sandpit }, Care {}] {
    make(edit progress, :begin_week(:set(1)))
    make(edit progress, :play(:day(care)))
  }

  expect progress.ribbons[..3] == [:unearned, :blue, :unearned]
}

test "a win that takes longer than the week's solution earns a red ribbon" {
  puzzle = Puzzle { ..set_weeks[0].puzzle, forecast: [:sunny, :sunny] }
  slow: List<Step> = [
    :day(Care {}),
    :night(Stalls()),
    :day(Care { brushed: :ember, shaded: :green }),
  ]
  expect ribbon_for(puzzle.start().after(slow), puzzle) == :red
}

fn play_a_summer(edit progress: Progress, weeks: [List<Care>]) {
  make(edit progress, :begin_summer)
  for week, days in weeks {
    if week > 0 { make(edit progress, :next_week) }
    for day, care in days {
      if day > 0 { make(edit progress, :play(:night(Stalls()))) }
      make(edit progress, :play(:day(care)))
    }
  }
}

test "five markets earn a blue ribbon, and three or four a red, which no set week shares" {
  good = each(0..=5)
  var progress = Progress()
  play_a_summer(edit progress, good_weeks[..good] + List.filled(5 - good, idle_week))
  expect progress.summer_ribbon == [Ribbon.unearned, :unearned, :unearned, :red, :red, :blue][good]
  expect progress.ribbons == Progress().ribbons
}

test "a summer earns no ribbon before its fifth week ends" {
  var progress = Progress()
  play_a_summer(edit progress, good_weeks[..4] + [good_weeks[4][..each(0..3)].list()])
  expect progress.summer_ribbon == :unearned
}

test "the best summer's ribbon outlasts going back, and a worse summer" {
  var progress = Progress()
  play_a_summer(edit progress, good_weeks)
  make(edit progress, each(Change.undo, Change.replay_week))
  play_a_summer(edit progress, good_weeks[..3] + [idle_week, idle_week])
  expect progress.summer_ribbon == :blue
}

test "a summer is unfinished from its first day until its fifth week ends" {
  (weeks, is_unfinished) = each((0, false), (1, true), (4, true), (5, false))
  progress = Progress { summer: summer_of(good_weeks[..weeks]), shows_summer: each(true, false) }
  expect progress.would_abandon(:begin_summer) == is_unfinished
  expect not progress.would_abandon(:begin_week(:set(0)))
}

test "two tabs that both press Next week pass one weekend" {
  var progress = Progress()
  play_a_summer(edit progress, good_weeks[..1])
  shown = copy progress
  expect progress.apply(:next_week, shown)
  once = copy progress
  expect not progress.apply(each(Change.next_week, Change.undo, Change.replay_week), shown)
  expect progress == once
}
