// The sentences that the page makes out of a game.
import ./rules/cows { Cow }
import ./rules/herd { Herd }

pub fn listed(items: [Text]) -> Text {
  last = items.last() else return ""
  if items.size == 1 { last } else { "{items[..items.size - 1].join(", ")} and {last}" }
}

pub fn names(cows: [Cow]) -> Text { listed(cows.map(cow => "{cow.title}")) }

pub fn road_report(herd: Herd) -> Text {
  if herd.is_clear_of_the_road() { return "The road is clear" }
  "{herd.in_the_road().size.with_noun("cow", "cows")} in the road"
}

expect names([:fig]) == "Fig"
expect names([:agnes, :fig, :hazel]) == "Agnes, Fig and Hazel"
