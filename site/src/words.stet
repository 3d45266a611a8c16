// The sentences that the page makes out of a game.
import ./rules/carts { Cart, Stop }
import ./rules/cows { Cow }
import ./rules/game { Phase }
import ./rules/herd { Herd }
import ./rules/resting { Conditions, wish }

pub fn listed(items: [Text]) -> Text {
  last = items.last() else return ""
  if items.size == 1 { last } else { "{items[..items.size - 1].join(", ")} and {last}" }
}

pub fn names(cows: [Cow]) -> Text { listed(cows.map(cow => "{cow.title}")) }

pub fn road_report(herd: Herd) -> Text {
  if herd.is_clear_of_the_road() { return "The road is clear" }
  "{herd.in_the_road().size.with_noun("cow", "cows")} in the road"
}

pub fn cart_report(cart: Cart, stop: Stop, herd: Herd) -> Text {
  cows = cart.waits_for(stop, herd)
  match stop {
    :home => "The {cart.title} is at home."
    :market => "The {cart.title} gets to market."
    _ if cows.is_empty() => "The {cart.title} rolls on."
    else => "The {cart.title} waits for {names(cows)}."
  }
}

pub fn thought(herd: Herd, outlook: Conditions, cow: Cow, phase: Phase) -> Text {
  here = herd.place(cow)
  if phase is :won | :lost { return "She ended the week at {here.phrase}." }
  she_is = if phase == :evening { "Tomorrow she'll be" } else { "She's" }
  match wish(herd, outlook, cow) {
    some(move) => "{she_is} tempted to leave {here.phrase} for {move.to.place.phrase}."
    none if here == :crossroads =>
      "{she_is} fast asleep, and will get up only for company she likes."
    none => "{she_is} content at {here.phrase}, unless another cow moves."
  }
}

expect names([:fig]) == "Fig"
expect names([:agnes, :fig, :hazel]) == "Agnes, Fig and Hazel"
