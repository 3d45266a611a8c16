import ./resting { Care }
import ./season { set_weeks }
import ./stalls { Stalls }

test "a solution is resumed after a harmless detour, but not after a fatal one" {
  puzzle = set_weeks[2].puzzle
  evening = puzzle.start().after([:day(Care {})])
  expect resume(evening, puzzle.solution) == puzzle.solution[1..]
  expect resume(evening.after([:night(Stalls())]), puzzle.solution) is none
}

test "the clue is the first cow to leave the road, even if that's days away" {
  puzzle = set_weeks[5].puzzle
  expect clue_to(puzzle.start(), puzzle.solution) == Clue { cow: :ember, place: :pond, day: 1 }
}

test "a solution that shades a closed pasture isn't resumed, even if it would win without that day" {
  puzzle = set_weeks[2].puzzle
  evening = Game(puzzle.herd, puzzle.start().bonds, puzzle.forecast, closed: :sandpit)
    .after([:day(Care {})])
  detour: List<Step> = [:day(Care { shaded: :sandpit }), :night(Stalls())]
  known = puzzle.solution[1..2] + detour + puzzle.solution[2..]
  expect evening.after(known).phase == :won
  expect resume(evening, known) is none
  expect resume(evening, puzzle.solution) == puzzle.solution[1..]
}
