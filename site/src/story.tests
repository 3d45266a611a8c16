import ./rules/samples { every_care }
import ./rules/season { set_week_count, set_weeks }
import ./rules/stalls { Stalls }

test "the first week's winning day is told with each cow's reasons" {
  expect captions(set_weeks[0].puzzle.start(), set_weeks[0].puzzle.solution[0]) == [
    "Ember, freshly brushed, leaves Mill Lane for the green, drawn by the shade and Hazel.",
    "Duchess leaves the crossroads for the green, drawn by the shade, Ember and Hazel.",
    "Neighbors graze together, and grow fonder. Ember grooms Agnes, Duchess and Hazel.",
    "The carts roll in to market.",
  ]
}

// This doesn't go by the carts' stops. A cart passes its lane at dawn if nobody's there, and
// otherwise not until the cows have settled.
fn warnings_due(morning: Herd, evening: Herd) -> List<Text> {
  var due = List<Text>()
  for (lane, whereabouts) in [
    (Place.hay_lane, "at Hay Lane, behind the hay cart"),
    (Place.ford, "at the ford, behind the apple cart"),
    (Place.mill_lane, "at Mill Lane, behind the flour cart"),
  ] {
    if Cow.all.any(cow => morning.place(cow) == lane) { continue }
    who = match Cow.all.filter(cow => evening.place(cow) == lane) {
      [] => continue
      [only] => "{only.title} has"
      [first, second] => "{first.title} and {second.title} have"
      else => panic("a lane fits two")
    }

    due.push("{who} lain down {whereabouts}, and will block it tomorrow.")
  }

  due
}

test "any day ends with the right news of the carts, and then just the cows who are behind them" (
  days: [Care; 5],
) {
  var game = set_weeks[each(0..set_week_count)].puzzle.start()
  for chosen in days {
    for care in every_care() {
      (said, after) = (captions(game, :day(care)), game.after([:day(care)]))
      due = warnings_due(game.herd, after.herd)
      news = said[..said.size - due.size]
      expect said[news.size..] == due
      expect not news.any(caption => caption.contains("behind"))

      is_clear = Cow.all.all(cow => not after.herd.place(cow).is_road)
      are_through = after.carts.all(stop => stop == :market)
      expect (news.last() == "The carts roll in to market.") == is_clear
      expect (news.last() == "The carts get through today, but the road isn't clear.")
        == (are_through and not is_clear)
      if after.phase == :lost {
        expect words.loss_report(after).ends_with("come again on Saturday.") == are_through
      }
    }

    game.play(:day(chosen))
    expect not captions(game, :night(Stalls())).any(caption => caption.contains("behind"))
    if not game.play(:night(Stalls())) { break }
  }
}

test "carts go a stop at a time, never share the crossroads, and end as the game does" (
  days: [Care; 5],
) {
  var game = set_weeks[each(0..set_week_count)].puzzle.start()
  for step in days.flat_map(care => [Step.day(care), Step.night(Stalls())]) {
    var last = still(game)
    for beat in retell(game, step) {
      crossing = beat.scene.carts.count(stop => stop == :in_crossroads)
      sleepers = if beat.scene.is_herd_indoors() {
        []
      } else {
        beat.scene.herd.cows_in(:crossroads)
      }

      expect crossing + sleepers.size <= 1
      expect step is :night(_) or not beat.scene.is_homeward
      for cart, stop in beat.scene.carts {
        forward = Int(stop) - Int(last.carts[cart])
        expect forward == 0 or forward == if beat.scene.is_homeward { -1 } else { 1 }
      }

      last = beat.scene
    }

    if not game.play(step) { break }
    expect (last.herd, last.bonds, last.carts) == (game.herd, game.bonds, still(game).carts)
    expect not last.is_homeward
  }
}

test "a cow walks wherever she goes, alone by day, and ends where the game has her" (
  days: [Care; 5],
) {
  var game = set_weeks[each(0..set_week_count)].puzzle.start()
  for step in days.flat_map(care => [Step.day(care), Step.night(Stalls())]) {
    var last = still(game).figures
    for beat in retell(game, step) {
      moved = beat.scene.figures.filter(figure => figure.at != last[Int(figure.cow)].at)
      expect moved == beat.scene.figures.filter(figure => figure.pose == :walking)
      expect moved.is_empty() or beat.duration >= walking_time
      expect moved.size <= 1 or step is :night(_)
      last = beat.scene.figures
    }

    if not game.play(step) { break }
    expect last.map(figure => figure.at) == still(game).figures.map(figure => figure.at)
  }
}

// Each beat of a night as the carts' stops, under its caption's first three words.
fn night_in_brief(week: Int, days: [Care]) -> List<Text> {
  steps = days.flat_map(care => [Step.day(care), Step.night(Stalls())])
  evening = set_weeks[week - 1].puzzle.start().after(steps[..steps.size - 1])
  retell(evening, :night(Stalls())).filter(beat => beat.scene.is_homeward).map(beat => {
    opening = beat.caption.split_text(" ")[..3].join(" ")
    "{opening}: {beat.scene.carts.map(stop => "{stop.name}").join(", ")}"
  })
}

test "the carts leave the market in order, and one with a cow in its lane waits for the herd" {
  // A cow is at Hay Lane, behind the hay cart.
  expect night_in_brief(8, [
    Care { brushed: :custard, shaded: :green },
    Care { brushed: :gertie },
    Care { brushed: :fig, shaded: :pond },
  ])
    == [
      "The carters turn: market, market, market",
      "The carters turn: in_crossroads, market, market",
      "The carters turn: before_crossroads, in_crossroads, market",
      "The carters turn: before_crossroads, before_crossroads, in_crossroads",
      "The carters turn: before_crossroads, before_lane, before_crossroads",
      "The carters turn: before_crossroads, home, before_lane",
      "The carters turn: before_crossroads, home, home",
      "The herd comes: before_crossroads, home, home",
      "The herd comes: before_lane, home, home",
      "The herd comes: home, home, home",
      "They doze in: home, home, home",
    ]
}

test "a cart at the market waits for the herd if a cow has gone back to the crossroads" {
  days = [
    Care { brushed: :fig, shaded: :green },
    Care { brushed: :custard, shaded: :rickyard },
    Care { brushed: :duchess, shaded: :green },
  ]
  expect night_in_brief(8, days) == [
    "The carters turn: market, before_lane, before_crossroads",
    "The carters turn: market, home, before_lane",
    "The carters turn: market, home, home",
    "The herd comes: market, home, home",
    "The herd comes: in_crossroads, home, home",
    "The herd comes: before_crossroads, home, home",
    "The herd comes: before_lane, home, home",
    "The herd comes: home, home, home",
    "They doze in: home, home, home",
  ]
}

test "every night is told in the same order, whether or not a cart has to wait" (days: [Care; 4]) {
  var game = set_weeks[each(0..set_week_count)].puzzle.start()
  for chosen in days {
    game.play(:day(chosen))
    said = captions(game, :night(Stalls()))
    expect said.is_empty() == game.is_over()
    if not game.play(:night(Stalls())) { break }
    expect said.size == 5 and said[..2] == ["The carters turn for home.", "The herd comes in."]
    expect said[2].starts_with("They doze in pairs") and said[3].contains(" dawns ")
  }
}

test "a bond is seen to grow only while the pair are grazing together or in their stall" (
  days: [Care; 5],
) {
  var game = set_weeks[each(0..set_week_count)].puzzle.start()
  for step in days.flat_map(care => [Step.day(care), Step.night(Stalls())]) {
    var last = copy game.bonds
    for beat in retell(game, step) {
      scene = beat.scene
      for bond in scene.bonds.friendships() {
        if bond.hearts == last.between(bond.a, bond.b) { continue }
        poses = [bond.a, bond.b].map(cow => scene.figures[Int(cow)].pose)
        expect match step {
          :day(_) => scene.herd.place(bond.a) == scene.herd.place(bond.b)
            and poses.all(pose => pose is :grazing | :grooming)
          :night(stalls) => stalls.are_shared(bond.a, bond.b) and poses == [:indoors, :indoors]
        }
      }

      last = scene.bonds
    }

    game.play(step)
  }
}

test "neighbors graze and the brushed cow grooms, while a lone cow lies still or sleeps" {
  beats = retell(set_weeks[0].puzzle.start(), :day(Care { brushed: :hazel }))
  expect beats[1].scene.figures.map(figure => figure.pose)
    == [:grazing, :grazing, :grazing, :sleeping, :lying, :grazing, :grazing, :grooming]
}

// A page test finishes every transition at once, so this reads their times from the style sheet.
const styles: Str = embed "views/figures.css"

fn rule_for(selector: Str) -> Text {
  styles.lines().filter(line => line.starts_with("{selector} \{")).join("")
}

fn in_seconds(time: Duration) -> Text { "{F64(time.ms()) / 1000.0}s" }

test "each walk and roll takes the time that the story allows for it, and only a cow can fade" {
  expect rule_for(".cow").contains("transition: translate {in_seconds(walking_time)} ease-in-out,")
  expect rule_for(".cart").contains("transition: translate {in_seconds(rolling_time)} linear;")
  expect rule_for(".cow.away").contains("opacity: 0;")
  expect styles.lines().filter(line => line.contains(".cart")) == [rule_for(".cart")]
}
