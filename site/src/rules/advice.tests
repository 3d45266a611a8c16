import ./resting { Care }
import ./season { chapters }
import ./stalls { Stalls }

test "a plan is resumed after a harmless detour, but not after a fatal one" {
  week = chapters[2].week
  evening = week.start().after([:day(Care {})])
  expect resume(evening, week.solution) == week.solution[1..]
  expect resume(evening.after([:night(Stalls())]), week.solution) is none
}

test "the clue is the first cow to leave the road, even if that's days away" {
  week = chapters[5].week
  expect clue_to(week.start(), week.solution) == Clue { cow: :ember, place: :pond, day: 1 }
}
