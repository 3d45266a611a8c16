import ./resting { Pasture, Weather }
import ./samples { bonds_of, sample_herd }
import ./season { set_weeks }

test "the search finds a solution that takes days, and can leave one to spare" {
  bonds = bonds_of([
    (:bramble, :custard, 2), (:bramble, :duchess, 3), (:duchess, :fig, 4), (:fig, :gertie, 2),
  ])
  game = Game(sample_herd(), bonds, [:scorching, :scorching, :scorching, :scorching])
  var rng = random.new(1)
  solution = find_solution(game, edit rng, 600, spare_days: 1) else panic("there is a solution")
  expect solution.size == 5
  expect game.after(solution).phase == :won
}

test "the search gives up on a herd of strangers with one day left" {
  var rng = random.new(1)
  expect find_solution(Game(sample_herd(), bonds_of([]), [:cloudy]), edit rng, 200) is none
}

test "the search offers nothing once it's too late to leave the days to spare" {
  puzzle = set_weeks[3].puzzle
  var rng = random.new(1)
  game = puzzle.start().after(puzzle.solution[..each(1, 2)])
  expect find_solution(game, edit rng, 600, spare_days: 2) is none
  expect find_solution(game, edit rng, 600, spare_days: 1) is not none
}

test "the search never shades a closed pasture" {
  closed = each(Pasture(:rickyard), Pasture(:pond), Pasture(:sandpit))
  game = Game(sample_herd(), bonds_of([]), List.filled(5, Weather.scorching), closed: closed)
  var rng = random.new(each(0..4))
  solution = find_solution(game, edit rng, 3600) else panic("there is a solution")
  expect solution.all(step => not game.forbids(step))
}
