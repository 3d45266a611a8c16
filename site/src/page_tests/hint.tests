// Asks the cowman for hints, and follows them.
import json
import test_tabs { css, wait }
import ../rules/cows { Cow }
import ../rules/game { Step }
import ../rules/herd { Herd }
import ../rules/progress { Progress }
import ../rules/puzzle { Puzzle }
import ../rules/resting { Care, pastures }
import ../rules/samples { bonds_of, every_pairing, good_weeks, monday_following }
import ../rules/season { set_weeks }
import ../rules/stalls { Stalls }
import ./helpers {
  chosen_tiles, follow_hints, open_summer, open_surprise, open_week, pass_day, pass_night,
  pick_in_weeks, read,
}

with test_tabs

test "a hint names a cow, and changes nothing unless it's asked to" {
  tab = open_week(1)
  tab.click("Hint")
  expect read(tab, ".saying") == "“Keep your eye on Ember. I'd have her at the green today.”"
  tab.click("I'll work it out")
  expect chosen_tiles(tab) == ""
}

test "following the hints earns every week's blue ribbon" {
  set_time_limit(3m)
  tab = open_week(each(1..9))
  follow_hints(tab)
  expect tab.count(css(".ending .ribbon-blue")) == 1
}

test "following the hints wins a surprise week, which gives no set week a ribbon" {
  set_time_limit(2m)
  tab = open_week(1)
  pick_in_weeks(tab, "Surprise me")
  puzzle = json.decode<Progress>(tab.stored(:local, "progress") else "").week().puzzle()
  expect puzzle.forecast.size == 4 and puzzle.start().after(puzzle.solution).phase == :won
  follow_hints(tab)
  expect tab.count(css(".ending .ribbon-blue")) == 1
  tab.click("Weeks")
  expect tab.count(css(".set-week .ribbon-unearned")) == 8
}

test "with a night and a day left for the blue ribbon, the hints earn it whenever any play could" {
  set_time_limit(5m)
  days = Cow.all.flat_map(brushed => pastures.map(shaded => Step.day(Care { brushed, shaded })))
  first = days[each(0..days.size)]
  evening = set_weeks[3].puzzle.start().after([first])
  can_win = every_pairing()
    .any(stalls => days.any(day => evening.after([:night(stalls), day]).phase == :won))
  if not can_win { return }
  tab = open_week(4, [first])
  follow_hints(tab)
  expect tab.count(css(".ending .ribbon-blue")) == 1
}

test "the hints keep the blue ribbon after a good first day that isn't the solution's" {
  set_time_limit(2m)
  tab = open_week(4)
  pass_day(tab, ["Brush Bramble", "Shade the pond"])
  follow_hints(tab)
  expect read(tab, ".verdict p") == "You cleared the road in 2 days, and earn a blue ribbon."
}

// This week came from `find_surprise`. Its solution wins early, and the spare steps would win more
// slowly.
test "the hints don't skip to a slower part of a surprise week's solution" {
  set_time_limit(2m)
  tab = open_surprise(Puzzle {
    herd: Herd.lying_in([:pond, :pond, :hay_lane, :crossroads, :hay_lane, :pond, :rickyard, :green])
      else panic("they fit"),
    friendships: bonds_of([
      (:agnes, :bramble, 2), (:agnes, :fig, 2), (:bramble, :duchess, 1), (:bramble, :ember, 2),
      (:bramble, :fig, 4), (:bramble, :hazel, 1), (:custard, :duchess, 4), (:custard, :ember, 3),
      (:duchess, :hazel, 1),
    ]).friendships(),
    forecast: [:scorching, :scorching, :scorching, :cloudy],
    solution: [
      :day(Care { brushed: :gertie, shaded: :sandpit }),
      :night(json.decode<Stalls>(`{"berths":[2,1,6,0,3,7,5,4]}`)),
      :day(Care { brushed: :fig, shaded: :sandpit }),
      :night(json.decode<Stalls>(`{"berths":[0,5,4,1,6,7,2,3]}`)),
      :day(Care { brushed: :gertie, shaded: :green }),
    ],
  })

  follow_hints(tab)
  expect read(tab, ".verdict p") == "You cleared the road in 1 day, and earn a blue ribbon."
}

test "the hints find a new way after two wasted days, which is too slow for the blue" {
  set_time_limit(2m)
  tab = open_week(8)
  pass_day(tab, [])
  pass_night(tab, ["Agnes", "Duchess"])
  pass_day(tab, [])
  follow_hints(tab)
  expect read(tab, ".verdict p").ends_with("and earn a red ribbon. Do it in 3 for the blue.")
}

test "a hint says so when its solution is too slow for the blue ribbon, and only then" {
  set_time_limit(2m)
  tab = open_week(4)
  is_wasted = each(true, false)
  pass_day(tab, if is_wasted { [] } else { ["Shade the pond"] })
  tab.click("Hint")
  wait(1s)
  expect tab.is_visible("Set up tonight for me")
  expect tab.has_text(css("dialog"), "His plan earns the red ribbon.") == is_wasted
}

test "the cowman admits it when he sees no way" {
  tab = open_week(3)
  pass_day(tab, [])
  pass_night(tab, [])
  tab.click("Hint")
  wait(1s)
  expect read(tab, ".saying").contains("I can't see a way")
}

test "a hint's stalls replace a half-made pair" {
  tab = open_week(3)
  pass_day(tab, [])
  for label in ["Pair Duchess", "Hint", "Set up tonight for me"] { tab.click(label) }
  expect read(tab, ".choice small").starts_with("Pick two cows")
  expect read(tab, "[aria-label='Stall 2'] .tile") == "Hazel | Duchess"
}

test "following the hints wins a summer's week, and they say nothing of ribbons" {
  set_time_limit(3m)
  tab = open_summer(monday_following(good_weeks[..each(0..5)]))
  expect not follow_hints(tab).any(hint => hint.contains("ribbon"))
  expect read(tab, ".verdict p").starts_with("You cleared the road on")
}
