// A night: the carts go home, the herd comes in and dozes, and the next day dawns.
part of story

// The carts stand for a moment once they've turned round.
const turning_time = 800ms

fn night(evening: Game, morning: Game) -> List<Beat> {
  proved require morning.herd == evening.herd and morning.day == evening.day + 1

  claim every beat in result { beat.scene.shows(morning.herd) or is_at_the_barn(beat.scene) }
  claim every beat in result { not tells_a_win(beat) }
  claim result.first() is some(first) and first.scene.carts == evening.carts[..]
  claim every beat in result {
    beat.scene.is_homeward or beat.scene.carts == [Stop.home; cart_count]
  }

  claim dawns_at(result, result.size - 1, morning)
  claim are_driven(evening.carts, result)
  claim stops_after(evening.carts, result) == [Stop.home; cart_count]
  claim every beat in result {
    if beat.scene.is_homeward { take_turns(beat.scene.carts) }
  }

  claim every beat in result {
    if is_at_the_barn(beat.scene) { are_home_or_trapped(beat.scene.carts, evening) }
  }

  claim every beat in result {
    if beat.scene.light == :night { beat.scene.carts == [Stop.home; cart_count] }
  }

  var scene = Scene { ..still(evening), is_homeward: true }
  var beats: List<Beat> = [Beat { scene, caption: words.carters_turn, duration: turning_time }]
  beats += drive_home(edit scene, words.carters_turn)
  prove are_home_or_trapped(scene.carts, evening)
  prove every beat in beats { not is_at_the_barn(beat.scene) }

  for edit figure in scene.figures { figure.walk_to(layout.barn_door) }
  beats.push(Beat { scene, caption: words.herd_comes_in, duration: walking_time })

  // A cart with a cow behind it has had to wait until now.
  for edit figure in scene.figures { figure.pose = :indoors }
  beats += drive_home(edit scene, words.herd_comes_in)

  asleep = Scene { ..scene, bonds: morning.bonds, light: :night }
  var coming_out = Scene { ..asleep, day: morning.day, is_homeward: false, light: :day }
  for edit figure in coming_out.figures {
    figure.walk_to(layout.of_spot(morning.herd.spot(figure.cow)))
  }

  beats + [
    Beat { scene: asleep, caption: words.stall_report(morning.stalls), duration: 2600ms },
    Beat { scene: coming_out, caption: words.dawn_report(morning), duration: walking_time },
  ]
}
