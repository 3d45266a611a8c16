// What the old cowman says when he's asked for a hint.
import ./cows { Cow }
import ./game { Game, Step }
import ./resting { settle }
import ./village { Place }

// He names the first cow that his solution gets off the road, and where and when she goes.
pub data Clue { cow: Cow, place: Place, day: Int }

// Returns the end of a known solution, if that still wins from here with `spare_days` left over. Of
// those that do, it's the shortest.
pub fn resume(game: Game, known: [Step], spare_days: Int = 0) -> List<Step>? {
  claim terminates
  claim never panics
  claim if result is some(steps) { game.after(steps).phase == :won }
  claim if result is some(steps) { game.after(steps).day + spare_days < game.forecast.size }

  // A solution may be left over from a week when another pasture was closed, or none was.
  claim if result is some(steps) {
    every step in steps { not game.forbids(step) }
  }

  for from in reverse 0..known.size {
    is_due = (known[from] is :day(_)) == (game.phase == :morning)
    if not is_due or known[from..].any(step => game.forbids(step)) { continue }
    end = game.after(known[from..])
    if end.phase == :won and spare_days < game.forecast.size - end.day { return known[from..] }
  }

  none
}

pub fn clue_to(take game: Game, solution: [Step]) -> Clue? {
  for step in solution {
    if step is :day(care) {
      var herd = copy game.herd
      for move in settle(edit herd, game.conditions(care)) {
        place = herd.place(move.cow)
        if game.herd.place(move.cow).is_road and not place.is_road {
          return Clue { cow: move.cow, place, day: game.day }
        }
      }
    }

    game.play(step)
  }

  none
}
