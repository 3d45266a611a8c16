// Looks for a way to clear the road. There are thousands of choices a day, so this improves a
// random guess bit by bit, and may miss a solution that exists.
import random { Rng }
import ./cows { Cow, herd_size }
import ./game { Game, Step }
import ./resting { Care, appeal }
import ./stalls { Stalls }

// A guess that has stopped improving is thrown away after this many tries.
const patience = 120

// Returns steps that win from here, with `spare_days` left over. It plays at most `tries` guesses.
pub fn find_solution(game: Game, edit rng: Rng, tries: Int, spare_days: Size = 0) -> List<Step>? {
  claim terminates
  claim never panics
  claim if result is some(steps) { game.after(steps).phase == :won }
  claim if result is some(steps) { game.after(steps).day + spare_days < game.forecast.size }

  if game.days_left() <= spare_days { return none }
  var guess = List<Step>(), least = 0
  for attempt in 0..tries {
    is_fresh = attempt % patience == 0
    candidate = if is_fresh {
      random_guess(game, spare_days, edit rng)
    } else {
      varied(game, guess, edit rng)
    }

    end = game.after(candidate)
    if end.phase == :won and spare_days < game.forecast.size - end.day { return candidate }
    trouble = trouble_in(end)
    if is_fresh or trouble <= least { (guess, least) = (candidate, trouble) }
  }

  none
}

// A guess has a step for every day and night that it may use, though it may win before its end.
fn random_guess(game: Game, spare_days: Int, edit rng: Rng) -> List<Step> {
  var steps = List<Step>()
  if game.phase == :morning { steps.push(:day(random_care(game, edit rng))) }
  for _ in game.day + 1..game.forecast.size - spare_days {
    var stalls = Stalls()
    for cow in Cow.all { stalls.pair(cow, random_cow(edit rng)) }
    steps.push(:night(stalls))
    steps.push(:day(random_care(game, edit rng)))
  }

  steps
}

fn varied(game: Game, take guess: List<Step>, edit rng: Rng) -> List<Step> {
  at = rng.below(guess.size)
  match edit guess[at] {
    :day(care) => care = random_care(game, edit rng)
    :night(stalls) => stalls.pair(random_cow(edit rng), random_cow(edit rng))
  }

  guess
}

pub fn random_cow(edit rng: Rng) -> Cow { Cow.all[rng.below(herd_size)] }

fn random_care(game: Game, edit rng: Rng) -> Care {
  Care { brushed: random_cow(edit rng), shaded: rng.choice(game.open_pastures()) }
}

// Scores a game by the cows in the road, and by how far each is from being tempted off it.
fn trouble_in(game: Game) -> Int {
  game.herd.in_the_road().sum(cow => 4 + reluctance(game, cow))
}

fn reluctance(game: Game, cow: Cow) -> Int {
  // Scores run from -1 to 43.
  claim 0 <= result <= 44

  today = game.conditions(game.care)
  here = appeal(game.herd, today, cow, game.herd.place(cow)).total()
  best =
    game.open_pastures().map(pasture => appeal(game.herd, today, cow, pasture).total()).max() else 0
  max(here - best, 0)
}
