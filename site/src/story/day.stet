// The cows' share of a day: they move, they graze, and any who lie behind a cart are pointed out.
part of story

fn wandering(game: Game, care: Care) -> List<Beat> {
  claim every beat in result { shows_some_of(beat.scene, game.herd, game.moves(care)) }
  claim every beat in result { beat.scene.carts == game.carts[..] }
  claim are_dated(result, game.day)
  claim every beat in result { not tells_a_win(beat) }

  today = game.conditions(care)
  var scene = still(game), beats = List<Beat>()
  moves = game.moves(care)
  for at, move in moves {
    invariant scene.herd == after_moves(game.herd, moves[..at]) and scene.shows(scene.herd)
    invariant every beat in beats { shows_some_of(beat.scene, game.herd, moves) }

    if not scene.herd.is_free(move.to) { panic("a move is replayed on the herd that made it") }
    caption = words.move_report(scene.herd, today, move)
    scene.figures[Int(move.cow)].walk_to(layout.of_spot(move.to))
    prove scene.shows(after_moves(game.herd, moves[..at + 1]))
    prove shows_some_of(scene, game.herd, moves)
    beats.push(Beat { scene, caption, duration: walking_time, bell: move.cow })
    scene.herd.move(move.cow, move.to)
    scene.figures[Int(move.cow)] = at_rest(scene.herd, move.cow)
    beats.push(Beat { scene, caption, duration: 800ms })
  }

  if beats.is_empty() {
    beats.push(Beat { scene, caption: words.nobody_moves, duration: 1600ms })
  }

  beats
}

fn grazing(carts: [Stop], game: Game) -> List<Beat> {
  claim every beat in result { beat.scene.shows(game.herd) }
  claim every beat in result { beat.scene.carts == carts }
  claim are_dated(result, game.day)
  claim every beat in result { not tells_a_win(beat) }

  var scene = Scene { ..still(game), carts, light: :day }
  for edit figure in scene.figures {
    if game.herd.neighbors(figure.cow).is_empty() { continue }
    figure.pose = if game.care.brushed == figure.cow { :grooming } else { :grazing }
  }

  [Beat { scene, caption: words.grazing_report(game.herd, game.care), duration: 2600ms }]
}

// Points out the cows who have lain down behind a cart.
fn warnings(game: Game) -> List<Beat> {
  claim ends_with_warnings(result, game)
  claim every beat in result { beat.scene.shows(game.herd) }
  claim are_dated(result, game.day)
  claim every beat in result {
    beat.scene.herd == game.herd and beat.scene.carts == game.carts[..]
  }

  claim every beat in result { not tells_a_win(beat) }

  scene = Scene { ..still(game), light: :day }
  Cart.all
    .filter_map(cart => words.behind_report(cart, game))
    .map(caption => Beat { scene, caption, duration: 3600ms })
}
