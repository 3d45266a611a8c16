// Retells a day or a night as a series of scenes. The rules have already decided what happens.
import ./art/layout
import ./rules/carts { Cart, Stop, cart_count, drives_over, one_stop_back }
import ./rules/cows { Cow }
import ./rules/game { Game, Step }
import ./rules/herd { Herd }
import ./rules/resting { Care, Move, after_moves }
import ./rules/village { Place }
import ./scenes { Scene, at_rest, still }
import ./words

part story/day, story/night, story/driving, story/specs

// These match the transitions in views/figures.css.
const walking_time = 1600ms
const rolling_time = 700ms

pub data Beat { scene: Scene, caption: Text, duration: Duration, bell: Cow? = none }

pub fn retell(before: Game, step: Step) -> List<Beat> {
  claim never panics

  // A step that the game takes always has a story.
  claim result.is_empty() == not before.allows(step)

  // A cow is only ever drawn at a spot that the rules gave her, or at the barn for the night.
  claim every beat in result {
    match step {
      :day(care) => shows_some_of(beat.scene, before.herd, before.moves(care))
      :night(_) => beat.scene.shows(before.herd) or is_at_the_barn(beat.scene)
    }
  }

  // No cart is shown to have driven over a cow, from wherever it set out.
  claim every beat in result {
    match step {
      :day(_) => carts_have_waited(beat.scene, before.carts)
      :night(_) => beat.scene.is_homeward or carts_have_waited(beat.scene, [Stop.home; cart_count])
    }
  }

  // All night and at dawn, a cart never jumps or goes tail first, or drives over a cow.
  claim if step is :night(_) { are_driven(before.carts, result) }

  // Going home, the carts take the crossroads one at a time and in their order.
  claim if step is :night(_) {
    every beat in result {
      if beat.scene.is_homeward { take_turns(beat.scene.carts) }
    }
  }

  // They leave before the herd comes in unless a cow is in the way, and always before it dozes.
  claim if step is :night(_) {
    every beat in result {
      if is_at_the_barn(beat.scene) { are_home_or_trapped(beat.scene.carts, before) }
    }
  }

  claim if step is :night(_) {
    every beat in result {
      if beat.scene.light == :night { beat.scene.carts == [Stop.home; cart_count] }
    }
  }

  // The date changes only in a night's story, and just as the caption says that the new day dawns.
  claim if step is :day(_) { are_dated(result, before.day) }
  claim if step is :night(_) and before.allows(step) {
    any at in 0..result.size { dawns_at(result, at, before.after([step])) }
  }

  // Only a day that wins is told as one.
  claim every beat in result {
    if tells_a_win(beat) { before.after([step]).phase == :won }
  }

  // A day's story ends by pointing out the cows behind each cart.
  claim if step is :day(_) and before.allows(step) {
    ends_with_warnings(result, before.after([step]))
  }

  var after = copy before
  if not after.play(step) { return [] }
  prove identical(after, before.after([step]))
  match step {
    :day(care) => wandering(before, care)
      + grazing(before.carts, after)
      + traffic(before.carts, after)
      + warnings(after)
    :night(_) => night(before, after) + traffic([Stop.home; cart_count], after)
  }
}

// The same story in words alone.
pub fn captions(before: Game, step: Step) -> List<Text> {
  var said = List<Text>()
  for beat in retell(before, step) {
    if said.last() != beat.caption { said.push(beat.caption) }
  }

  said
}
