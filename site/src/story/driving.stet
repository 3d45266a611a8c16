// Shows the carts going a stop at a time. Where they have to wait is decided in rules/carts.stet.
part of story

// The carts go toward the market, as far as the game has them. Each sets off one stop behind the
// last, so that they take turns at the crossroads.
fn traffic(from: [Stop], game: Game) -> List<Beat> {
  proved require is_no_further(from, game.carts)

  claim never panics
  claim every beat in result { tells_a_win(beat) == (game.phase == :won) }
  claim every beat in result { beat.scene.shows(game.herd) }
  claim are_dated(result, game.day)
  claim every beat in result {
    beat.scene.herd == game.herd
      and beat.scene.carts.size == cart_count
      and every cart in 0..cart_count {
        Int(from[cart]) <= Int(beat.scene.carts[cart]) <= Int(game.carts[cart])
      }
  }

  claim every beat in result { not beat.scene.is_homeward and beat.scene.light == :day }
  claim every beat in result { not is_at_the_barn(beat.scene) }
  claim if from == [Stop.home; cart_count] and every cart: Cart {
    every cow: Cow {
      not drives_over(cart, :home, game.carts[Int(cart)], game.herd.place(cow))
    }
  } {
    are_driven(from, result)
  }

  caption = words.traffic_report(game)
  var scene = Scene { ..still(game), carts: from, light: :day }, beats = List<Beat>()
  for tick in 1..Stop.all.size + cart_count {
    invariant scene.carts == stops_after(from, beats) and scene.carts.size == from.size
    invariant every cart in 0..cart_count {
      Int(scene.carts[cart]) == max(Int(from[cart]), min(tick - 1 - cart, Int(game.carts[cart])))
    }

    carts = List.filled_by(
      cart_count,
      cart => Stop.all[(tick - cart).clamp(Int(from[cart]), Int(game.carts[cart]))],
    )
    if carts == scene.carts { continue }
    scene.carts = carts
    beats.push(Beat { scene, caption, duration: rolling_time })
  }

  beats
}

// The carts go back until each is home, or has to wait for a place that a cow has taken.
fn drive_home(edit scene: Scene, caption: Str) -> List<Beat> {
  proved require scene.is_homeward and scene.carts.size == cart_count
  proved require not (scene.places_taken().has(:crossroads) and scene.carts.has(:in_crossroads))
  proved require scene.is_herd_indoors() or scene.shows(scene.herd)

  claim scene == Scene { ..old scene, carts: scene.carts }
  claim are_driven(old scene.carts, result) and scene.carts == stops_after(old scene.carts, result)
  claim is_no_further(scene.carts, old scene.carts) and not scene.carts.has(:in_crossroads)
  claim every cart: Cart {
    is_home_or_blocked(cart, scene.carts[Int(cart)], old scene.places_taken())
  }

  claim every beat in result {
    beat.scene == Scene { ..scene, carts: beat.scene.carts }
      and beat.caption == caption
      and is_no_further(beat.scene.carts, old scene.carts)
      and take_turns(beat.scene.carts)
  }

  taken = scene.places_taken()
  var beats = List<Beat>()
  loop {
    invariant scene == Scene { ..old scene, carts: scene.carts }
    invariant is_no_further(scene.carts, old scene.carts)
    invariant not (taken.has(:crossroads) and scene.carts.has(:in_crossroads))
    invariant are_driven(old scene.carts, beats)
    invariant scene.carts == stops_after(old scene.carts, beats)
    invariant every beat in beats {
      beat.scene == Scene { ..old scene, carts: beat.scene.carts }
        and beat.caption == caption
        and is_no_further(beat.scene.carts, old scene.carts)
        and take_turns(beat.scene.carts)
    }

    carts = one_stop_back(scene.carts, taken)
    if carts == scene.carts { return beats }
    scene.carts = carts
    beats.push(Beat { scene, caption, duration: rolling_time })
  }
}
