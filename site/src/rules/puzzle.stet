// What a set or surprise week gives the player: a herd, its friendships, and a few days in which to
// clear the road.
import json { Json }
import random
import ./bonds { Bond, Bonds }
import ./game { Forecast, Game, Step }
import ./herd { Herd }
import ./resting { Care, Conditions, Weather, settle }
import ./search { find_solution, random_cow }

// `solution` is one way to win, which the advice starts from.
pub data Puzzle is Json {
  herd: Herd,
  friendships: List<Bond>,
  forecast: Forecast,
  solution: List<Step>,
}

pub fn Puzzle.start(self) -> Game { Game(@herd, Bonds(@friendships), @forecast) }

// How many days the solution takes. A player who matches that earns a blue ribbon.
pub fn Puzzle.par(self) -> Int { @start().after(@solution).day + 1 }

const surprise_days = 4
const tries_per_seed = 360

// Makes up a surprise week that can be won with a day to spare. Many seeds give none, since theirs
// is dull or wasn't solved.
pub fn find_surprise(seed: Int) -> Puzzle? {
  claim terminates
  claim if result is some(puzzle) { puzzle.start().after(puzzle.solution).phase == :won }

  var rng = random.new(seed)
  forecast =
    try Forecast.of(List.filled_by(surprise_days, _ => Weather.all[rng.below(Weather.all.size)]))
  bonds = Bonds(List.filled_by(rng.between(6, 11), _ => Bond {
    a: random_cow(edit rng),
    b: random_cow(edit rng),
    hearts: rng.between(1, 4),
  }))

  // The cows begin where they'd choose to be, so nothing happens until the player does something.
  var herd = Herd.on_favorite_ground()
  _ = settle(edit herd, Conditions { bonds, weather: forecast[0], care: Care {} })
  if not herd.has_cow_in(:crossroads) or herd.in_the_road().size < 3 { return none }

  puzzle = Puzzle { herd, friendships: bonds.friendships(), forecast, solution: [] }
  Puzzle {
    ..puzzle,
    solution: try find_solution(puzzle.start(), edit rng, tries_per_seed, spare_days: 1),
  }
}
