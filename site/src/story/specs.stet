// The terms that the story's claims are written in. None of these runs, and they're kept apart from
// the code that they judge, so that one slip can't change both.
part of story

// Whether a scene shows the herd after the first few of these moves, or none or all of them.
spec fn shows_some_of(scene: Scene, herd: Herd, moves: [Move]) -> Bool {
  any count in 0..=moves.size { scene.shows(after_moves(herd, moves[..count])) }
}

spec fn is_at_the_barn(scene: Scene) -> Bool {
  every figure in scene.figures { figure.at == layout.barn_door }
}

spec fn are_dated(beats: [Beat], day: Int) -> Bool {
  every beat in beats { beat.scene.day == day }
}

spec fn dawns_at(beats: [Beat], dawn: Int, morning: Game) -> Bool {
  require 0 <= dawn < beats.size

  beats[dawn].caption == words.dawn_report(morning) and every at in 0..beats.size {
    beats[at].scene.day == if at < dawn { morning.day - 1 } else { morning.day }
  }
}

spec fn tells_a_win(beat: Beat) -> Bool { beat.caption == "The carts roll in to market." }

spec fn ends_with_warnings(beats: [Beat], game: Game) -> Bool {
  due = Cart.all.filter_map(cart => words.behind_report(cart, game))
  beats.size >= due.size
    and every at in 0..due.size { beats[beats.size - due.size + at].caption == due[at] }
}

// Whether the carts are still at these stops, or else have gone forward over no cow's place, with
// every cow at her own spot.
spec fn carts_have_waited(scene: Scene, from: [Stop]) -> Bool {
  require from.size == cart_count

  if scene.carts == from { return true }
  scene.shows(scene.herd) and scene.carts.size == cart_count and every cart: Cart {
    Int(from[Int(cart)]) <= Int(scene.carts[Int(cart)]) and every cow: Cow {
      not drives_over(cart, from[Int(cart)], scene.carts[Int(cart)], scene.herd.place(cow))
    }
  }
}

// Whether the carts drive from these stops to the first beat's, and on from each to the next.
spec fn are_driven(start: [Stop], beats: [Beat]) -> Bool {
  every at in 0..beats.size {
    drive_to(if at == 0 { start } else { beats[at - 1].scene.carts }, beats[at])
  }
}

spec fn stops_after(start: [Stop], beats: [Beat]) -> [Stop] {
  if beats.is_empty() { start } else { beats[beats.size - 1].scene.carts }
}

// Whether each cart stands still, or goes one stop at the usual pace, donkey first, on a free road.
spec fn drive_to(last: [Stop], beat: Beat) -> Bool {
  scene = beat.scene
  last.size == cart_count and scene.carts.size == cart_count and every cart: Cart {
    (from, to) = (last[Int(cart)], scene.carts[Int(cart)])
    from == to
      or ((Int(to) - Int(from)).abs() == 1
        and beat.duration == rolling_time
        and scene.faces_left(cart) == (layout.of_cart(cart, to).x < layout.of_cart(cart, from).x)
        and is_road_free(scene, cart, from, to))
  }
}

// Whether the cows are all indoors, or else all at spots that aren't between these stops.
spec fn is_road_free(scene: Scene, cart: Cart, from: Stop, to: Stop) -> Bool {
  (outer, inner) = if Int(from) < Int(to) { (from, to) } else { (to, from) }
  scene.is_herd_indoors()
    or (scene.shows(scene.herd)
      and every cow: Cow { not drives_over(cart, outer, inner, scene.herd.place(cow)) })
}

spec fn is_no_further(carts: [Stop], than: [Stop]) -> Bool {
  carts.size == cart_count
    and than.size == cart_count
    and every at in 0..cart_count { Int(carts[at]) <= Int(than[at]) }
}

// Whether a cart is in the crossroads only once those that are listed before it are on their way.
spec fn take_turns(carts: [Stop]) -> Bool {
  every later in 0..carts.size {
    every earlier in 0..later {
      carts[later] != :in_crossroads or Int(carts[earlier]) < Int(Stop.in_crossroads)
    }
  }
}

spec fn is_home_or_blocked(cart: Cart, stop: Stop, taken: [Place]) -> Bool {
  stop == :home or any place in taken { drives_over(cart, :home, stop, place) }
}

// Whether each cart is home, unless it ended the day with a cow on its way there.
spec fn are_home_or_trapped(carts: [Stop], evening: Game) -> Bool {
  carts.size == cart_count and every cart: Cart {
    carts[Int(cart)] == :home or any cow: Cow {
      drives_over(cart, :home, evening.carts[Int(cart)], evening.herd.place(cow))
    }
  }
}
