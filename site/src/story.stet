// Retells a day or a night as a series of scenes. The rules have already decided what happens.
import ./art/layout
import ./rules/carts { Cart, Stop, cart_count, drives_over, one_stop_back }
import ./rules/cows { Cow }
import ./rules/game { Game, Step }
import ./rules/herd { Herd }
import ./rules/resting { Care, Move, after_moves }
import ./rules/village { Place }
import ./scenes { Scene, at_rest, still }
import ./words

// These match the transitions in views/figures.css.
const walking_time = 1600ms
const rolling_time = 700ms

// The carts stand for a moment once they've turned round.
const turning_time = 800ms

pub data Beat { scene: Scene, caption: Text, duration: Duration, bell: Cow? = none }

pub fn retell(before: Game, step: Step) -> List<Beat> {
  claim never panics

  // A step that the game takes always has a story.
  claim result.is_empty() == not before.allows(step)

  // A cow is only ever drawn at a spot that the rules gave her, or at the barn for the night.
  claim every beat in result {
    match step {
      :day(care) => shows_some_of(beat.scene, before.herd, before.moves(care))
      :night(_) => beat.scene.shows(before.herd) or is_at_the_barn(beat.scene)
    }
  }

  // No cart is shown to have driven over a cow, from wherever it set out.
  claim every beat in result {
    match step {
      :day(_) => carts_have_waited(beat.scene, before.carts)
      :night(_) => beat.scene.is_homeward or carts_have_waited(beat.scene, [Stop.home; cart_count])
    }
  }

  // All night and at dawn, a cart never jumps or goes tail first, or drives over a cow.
  claim if step is :night(_) { are_driven(before.carts, result) }

  // Going home, the carts take the crossroads one at a time and in their order.
  claim if step is :night(_) {
    every beat in result {
      if beat.scene.is_homeward { take_turns(beat.scene.carts) }
    }
  }

  // They leave before the herd comes in unless a cow is in the way, and always before it dozes.
  claim if step is :night(_) {
    every beat in result {
      if is_at_the_barn(beat.scene) { are_home_or_trapped(beat.scene.carts, before) }
    }
  }

  claim if step is :night(_) {
    every beat in result {
      if beat.scene.light == :night { beat.scene.carts == [Stop.home; cart_count] }
    }
  }

  // The date changes only in a night's story, and just as the caption says that the new day dawns.
  claim if step is :day(_) { are_dated(result, before.day) }
  claim if step is :night(_) and before.allows(step) {
    any at in 0..result.size { dawns_at(result, at, before.after([step])) }
  }

  // Only a day that wins is told as one.
  claim every beat in result {
    if tells_a_win(beat) { before.after([step]).phase == :won }
  }

  // A day's story ends by pointing out the cows behind each cart.
  claim if step is :day(_) and before.allows(step) {
    ends_with_warnings(result, before.after([step]))
  }

  var after = copy before
  if not after.play(step) { return [] }
  prove identical(after, before.after([step]))
  match step {
    :day(care) => wandering(before, care)
      + grazing(before.carts, after)
      + traffic(before.carts, after)
      + warnings(after)
    :night(_) => night(before, after) + traffic([Stop.home; cart_count], after)
  }
}

// Whether a scene shows the herd after the first few of these moves, or none or all of them.
spec fn shows_some_of(scene: Scene, herd: Herd, moves: [Move]) -> Bool {
  any count in 0..=moves.size { scene.shows(after_moves(herd, moves[..count])) }
}

spec fn are_dated(beats: [Beat], day: Int) -> Bool {
  every beat in beats { beat.scene.day == day }
}

spec fn dawns_at(beats: [Beat], dawn: Int, morning: Game) -> Bool {
  require 0 <= dawn < beats.size

  beats[dawn].caption == words.dawn_report(morning) and every at in 0..beats.size {
    beats[at].scene.day == if at < dawn { morning.day - 1 } else { morning.day }
  }
}

spec fn tells_a_win(beat: Beat) -> Bool { beat.caption == "The carts roll in to market." }

spec fn ends_with_warnings(beats: [Beat], game: Game) -> Bool {
  due = Cart.all.filter_map(cart => words.behind_report(cart, game))
  beats.size >= due.size
    and every at in 0..due.size { beats[beats.size - due.size + at].caption == due[at] }
}

spec fn is_at_the_barn(scene: Scene) -> Bool {
  every figure in scene.figures { figure.at == layout.barn_door }
}

// Whether the carts are still at these stops, or else have gone forward over no cow's place, with
// every cow at her own spot.
spec fn carts_have_waited(scene: Scene, from: [Stop]) -> Bool {
  require from.size == cart_count

  if scene.carts == from { return true }
  scene.shows(scene.herd) and scene.carts.size == cart_count and every cart: Cart {
    Int(from[Int(cart)]) <= Int(scene.carts[Int(cart)]) and every cow: Cow {
      not drives_over(cart, from[Int(cart)], scene.carts[Int(cart)], scene.herd.place(cow))
    }
  }
}

// Whether the carts drive from these stops to the first beat's, and on from each to the next.
spec fn are_driven(start: [Stop], beats: [Beat]) -> Bool {
  every at in 0..beats.size {
    drive_to(if at == 0 { start } else { beats[at - 1].scene.carts }, beats[at])
  }
}

spec fn stops_after(start: [Stop], beats: [Beat]) -> [Stop] {
  if beats.is_empty() { start } else { beats[beats.size - 1].scene.carts }
}

// Whether each cart stands still, or goes one stop at the usual pace, donkey first, on a free road.
spec fn drive_to(last: [Stop], beat: Beat) -> Bool {
  scene = beat.scene
  last.size == cart_count and scene.carts.size == cart_count and every cart: Cart {
    (from, to) = (last[Int(cart)], scene.carts[Int(cart)])
    from == to
      or ((Int(to) - Int(from)).abs() == 1
        and beat.duration == rolling_time
        and scene.faces_left(cart) == (layout.of_cart(cart, to).x < layout.of_cart(cart, from).x)
        and is_road_free(scene, cart, from, to))
  }
}

// Whether the cows are all indoors, or else all at spots that aren't between these stops.
spec fn is_road_free(scene: Scene, cart: Cart, from: Stop, to: Stop) -> Bool {
  (outer, inner) = if Int(from) < Int(to) { (from, to) } else { (to, from) }
  scene.is_herd_indoors()
    or (scene.shows(scene.herd)
      and every cow: Cow { not drives_over(cart, outer, inner, scene.herd.place(cow)) })
}

// Whether each cart is home, unless it ended the day with a cow on its way there.
spec fn are_home_or_trapped(carts: [Stop], evening: Game) -> Bool {
  carts.size == cart_count and every cart: Cart {
    carts[Int(cart)] == :home or any cow: Cow {
      drives_over(cart, :home, evening.carts[Int(cart)], evening.herd.place(cow))
    }
  }
}

// Whether a cart is in the crossroads only once those that are listed before it are on their way.
spec fn take_turns(carts: [Stop]) -> Bool {
  every later in 0..carts.size {
    every earlier in 0..later {
      carts[later] != :in_crossroads or Int(carts[earlier]) < Int(Stop.in_crossroads)
    }
  }
}

// The same story in words alone.
pub fn captions(before: Game, step: Step) -> List<Text> {
  var said = List<Text>()
  for beat in retell(before, step) {
    if said.last() != beat.caption { said.push(beat.caption) }
  }

  said
}

fn wandering(game: Game, care: Care) -> List<Beat> {
  claim every beat in result { shows_some_of(beat.scene, game.herd, game.moves(care)) }
  claim every beat in result { beat.scene.carts == game.carts[..] }
  claim are_dated(result, game.day)
  claim every beat in result { not tells_a_win(beat) }

  today = game.conditions(care)
  var scene = still(game), beats = List<Beat>()
  moves = game.moves(care)
  for at, move in moves {
    invariant scene.herd == after_moves(game.herd, moves[..at]) and scene.shows(scene.herd)
    invariant every beat in beats { shows_some_of(beat.scene, game.herd, moves) }

    if not scene.herd.is_free(move.to) { panic("a move is replayed on the herd that made it") }
    caption = words.move_report(scene.herd, today, move)
    scene.figures[Int(move.cow)].walk_to(layout.of_spot(move.to))
    prove scene.shows(after_moves(game.herd, moves[..at + 1]))
    prove shows_some_of(scene, game.herd, moves)
    beats.push(Beat { scene, caption, duration: walking_time, bell: move.cow })
    scene.herd.move(move.cow, move.to)
    scene.figures[Int(move.cow)] = at_rest(scene.herd, move.cow)
    beats.push(Beat { scene, caption, duration: 800ms })
  }

  if beats.is_empty() {
    beats.push(Beat { scene, caption: words.nobody_moves, duration: 1600ms })
  }

  beats
}

fn grazing(carts: [Stop], game: Game) -> List<Beat> {
  claim every beat in result { beat.scene.shows(game.herd) }
  claim every beat in result { beat.scene.carts == carts }
  claim are_dated(result, game.day)
  claim every beat in result { not tells_a_win(beat) }

  var scene = Scene { ..still(game), carts, light: :day }
  for edit figure in scene.figures {
    if game.herd.neighbors(figure.cow).is_empty() { continue }
    figure.pose = if game.care.brushed == figure.cow { :grooming } else { :grazing }
  }

  [Beat { scene, caption: words.grazing_report(game.herd, game.care), duration: 2600ms }]
}

// Each cart sets off one stop behind the last, so that they take turns at the crossroads.
fn traffic(from: [Stop], game: Game) -> List<Beat> {
  proved require is_no_further(from, game.carts)

  claim never panics
  claim every beat in result { tells_a_win(beat) == (game.phase == :won) }
  claim every beat in result { beat.scene.shows(game.herd) }
  claim are_dated(result, game.day)
  claim every beat in result {
    beat.scene.herd == game.herd
      and beat.scene.carts.size == cart_count
      and every cart in 0..cart_count {
        Int(from[cart]) <= Int(beat.scene.carts[cart]) <= Int(game.carts[cart])
      }
  }

  claim every beat in result { not beat.scene.is_homeward and beat.scene.light == :day }
  claim every beat in result { not is_at_the_barn(beat.scene) }
  claim if from == [Stop.home; cart_count] and every cart: Cart {
    every cow: Cow {
      not drives_over(cart, :home, game.carts[Int(cart)], game.herd.place(cow))
    }
  } {
    are_driven(from, result)
  }

  caption = words.traffic_report(game)
  var scene = Scene { ..still(game), carts: from, light: :day }, beats = List<Beat>()
  for tick in 1..Stop.all.size + cart_count {
    invariant scene.carts == stops_after(from, beats) and scene.carts.size == from.size
    invariant every cart in 0..cart_count {
      Int(scene.carts[cart]) == max(Int(from[cart]), min(tick - 1 - cart, Int(game.carts[cart])))
    }

    carts = List.filled_by(
      cart_count,
      cart => Stop.all[(tick - cart).clamp(Int(from[cart]), Int(game.carts[cart]))],
    )
    if carts == scene.carts { continue }
    scene.carts = carts
    beats.push(Beat { scene, caption, duration: rolling_time })
  }

  beats
}

// Points out the cows who have lain down behind a cart.
fn warnings(game: Game) -> List<Beat> {
  claim ends_with_warnings(result, game)
  claim every beat in result { beat.scene.shows(game.herd) }
  claim are_dated(result, game.day)
  claim every beat in result {
    beat.scene.herd == game.herd and beat.scene.carts == game.carts[..]
  }

  claim every beat in result { not tells_a_win(beat) }

  scene = Scene { ..still(game), light: :day }
  Cart.all
    .filter_map(cart => words.behind_report(cart, game))
    .map(caption => Beat { scene, caption, duration: 3600ms })
}

fn night(evening: Game, morning: Game) -> List<Beat> {
  proved require morning.herd == evening.herd and morning.day == evening.day + 1

  claim every beat in result { beat.scene.shows(morning.herd) or is_at_the_barn(beat.scene) }
  claim every beat in result { not tells_a_win(beat) }
  claim result.first() is some(first) and first.scene.carts == evening.carts[..]
  claim every beat in result {
    beat.scene.is_homeward or beat.scene.carts == [Stop.home; cart_count]
  }

  claim dawns_at(result, result.size - 1, morning)
  claim are_driven(evening.carts, result)
  claim stops_after(evening.carts, result) == [Stop.home; cart_count]
  claim every beat in result {
    if beat.scene.is_homeward { take_turns(beat.scene.carts) }
  }

  claim every beat in result {
    if is_at_the_barn(beat.scene) { are_home_or_trapped(beat.scene.carts, evening) }
  }

  claim every beat in result {
    if beat.scene.light == :night { beat.scene.carts == [Stop.home; cart_count] }
  }

  var scene = Scene { ..still(evening), is_homeward: true }
  var beats: List<Beat> = [Beat { scene, caption: words.carters_turn, duration: turning_time }]
  beats += drive_home(edit scene, words.carters_turn)
  prove are_home_or_trapped(scene.carts, evening)
  prove every beat in beats { not is_at_the_barn(beat.scene) }

  for edit figure in scene.figures { figure.walk_to(layout.barn_door) }
  beats.push(Beat { scene, caption: words.herd_comes_in, duration: walking_time })

  // A cart with a cow behind it has had to wait until now.
  for edit figure in scene.figures { figure.pose = :indoors }
  beats += drive_home(edit scene, words.herd_comes_in)

  asleep = Scene { ..scene, bonds: morning.bonds, light: :night }
  var coming_out = Scene { ..asleep, day: morning.day, is_homeward: false, light: :day }
  for edit figure in coming_out.figures {
    figure.walk_to(layout.of_spot(morning.herd.spot(figure.cow)))
  }

  beats + [
    Beat { scene: asleep, caption: words.stall_report(morning.stalls), duration: 2600ms },
    Beat { scene: coming_out, caption: words.dawn_report(morning), duration: walking_time },
  ]
}

// The carts go back until each is home, or has to wait for a place that a cow has taken.
fn drive_home(edit scene: Scene, caption: Str) -> List<Beat> {
  proved require scene.is_homeward and scene.carts.size == cart_count
  proved require not (scene.places_taken().has(:crossroads) and scene.carts.has(:in_crossroads))
  proved require scene.is_herd_indoors() or scene.shows(scene.herd)

  claim scene == Scene { ..old scene, carts: scene.carts }
  claim are_driven(old scene.carts, result) and scene.carts == stops_after(old scene.carts, result)
  claim is_no_further(scene.carts, old scene.carts) and not scene.carts.has(:in_crossroads)
  claim every cart: Cart {
    is_home_or_blocked(cart, scene.carts[Int(cart)], old scene.places_taken())
  }

  claim every beat in result {
    beat.scene == Scene { ..scene, carts: beat.scene.carts }
      and beat.caption == caption
      and is_no_further(beat.scene.carts, old scene.carts)
      and take_turns(beat.scene.carts)
  }

  taken = scene.places_taken()
  var beats = List<Beat>()
  loop {
    invariant scene == Scene { ..old scene, carts: scene.carts }
    invariant is_no_further(scene.carts, old scene.carts)
    invariant not (taken.has(:crossroads) and scene.carts.has(:in_crossroads))
    invariant are_driven(old scene.carts, beats)
    invariant scene.carts == stops_after(old scene.carts, beats)
    invariant every beat in beats {
      beat.scene == Scene { ..old scene, carts: beat.scene.carts }
        and beat.caption == caption
        and is_no_further(beat.scene.carts, old scene.carts)
        and take_turns(beat.scene.carts)
    }

    carts = one_stop_back(scene.carts, taken)
    if carts == scene.carts { return beats }
    scene.carts = carts
    beats.push(Beat { scene, caption, duration: rolling_time })
  }
}

spec fn is_no_further(carts: [Stop], than: [Stop]) -> Bool {
  carts.size == cart_count
    and than.size == cart_count
    and every at in 0..cart_count { Int(carts[at]) <= Int(than[at]) }
}

spec fn is_home_or_blocked(cart: Cart, stop: Stop, taken: [Place]) -> Bool {
  stop == :home or any place in taken { drives_over(cart, :home, stop, place) }
}
