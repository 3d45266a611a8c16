import ./resting { Care }
import ./stalls { Stalls }

test "a step at the wrong time isn't kept" {
  var progress = Progress {}
  expect not progress.play(:night(Stalls()))
  expect progress == Progress {}
}

test "a ribbon goes to the chapter that was won, and outlasts a later loss" {
  var progress = Progress { choice: :chapter(1) }
  progress.play(:day(Care { brushed: :custard, shaded: :sandpit }))
  progress.begin(:chapter(1))
  progress.play(:day(Care {}))
  expect progress.ribbons[..3] == [:unearned, :blue, :unearned]
}

test "a win that takes longer than the week's solution earns a red ribbon" {
  week = Week { ..chapters[0].week, forecast: [:sunny, :sunny] }
  slow: List<Step> = [
    :day(Care {}),
    :night(Stalls()),
    :day(Care { brushed: :ember, shaded: :green }),
  ]
  expect ribbon_for(week.start().after(slow), week) == :red
}
