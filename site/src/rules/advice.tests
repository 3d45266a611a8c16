import ./resting { Care }
import ./season { chapters }
import ./stalls { Stalls }

test "a solution is resumed after a harmless detour, but not after a fatal one" {
  week = chapters[2].week
  evening = week.start().after([:day(Care {})])
  expect resume(evening, week.solution) == week.solution[1..]
  expect resume(evening.after([:night(Stalls())]), week.solution) is none
}

test "the clue is the first cow to leave the road, even if that's days away" {
  week = chapters[5].week
  expect clue_to(week.start(), week.solution) == Clue { cow: :ember, place: :pond, day: 1 }
}

test "a solution that shades a closed pasture isn't resumed, even if it would win without that day" {
  week = chapters[2].week
  evening =
    Game(week.herd, week.start().bonds, week.forecast, closed: :sandpit).after([:day(Care {})])
  detour: List<Step> = [:day(Care { shaded: :sandpit }), :night(Stalls())]
  known = week.solution[1..2] + detour + week.solution[2..]
  expect evening.after(known).phase == :won
  expect resume(evening, known) is none
  expect resume(evening, week.solution) == week.solution[1..]
}
