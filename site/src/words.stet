// The sentences that the page makes out of a game.
import ./rules/almanac { SummerWeek, week_count }
import ./rules/carts { Cart, Stop }
import ./rules/cows { Cow }
import ./rules/game { Game, Phase }
import ./rules/herd { Herd }
import ./rules/on_show { OnShow }
import ./rules/progress { Change, Progress, Ribbon }
import ./rules/resting { Care, Conditions, Move, Pasture, appeal, wish }
import ./rules/stalls { Stalls, stall_count }

pub const nobody_moves = "Nobody sees a reason to move."
pub const carters_turn = "The carters turn for home."
pub const herd_comes_in = "The herd comes in."

pub fn listed(items: [Text]) -> Text {
  last = items.last() else return ""
  if items.size == 1 { last } else { "{items[..items.size - 1].join(", ")} and {last}" }
}

pub fn names(cows: [Cow]) -> Text { listed(cows.map(cow => "{cow.title}")) }

// Why a pasture is closed, in the week when it is.
pub table closed_for(pasture: Pasture) -> Str {
  :green    => "the fête"
  :rickyard => "haymaking"
  :pond     => "the duck show"
  else      => "sandcastles"
}

pub fn next_week_report(next: SummerWeek) -> Text {
  "Next week, {next.sleeper.title} will be in the crossroads, "
    + "and {next.closed?.phrase else "nothing"} will be closed."
}

pub fn road_report(herd: Herd, is_cleared: Bool) -> Text {
  if is_cleared { return "The road is clear" }
  "{herd.in_the_road().size.with_noun("cow", "cows")} in the road"
}

pub fn cart_report(cart: Cart, stop: Stop, herd: Herd) -> Text {
  cows = cart.waits_for(stop, herd)
  match stop {
    :home => "The {cart.title} is at home."
    :market => "The {cart.title} gets to market."
    _ if cows.is_empty() => "The {cart.title} rolls on."
    else => "The {cart.title} waits for {names(cows)}."
  }
}

pub fn traffic_report(game: Game) -> Text {
  if game.phase == :won { return "The carts roll in to market." }
  if game.are_carts_through() {
    return "The carts get through today, but the road isn't clear."
  }

  Cart.all.map(cart => cart_report(cart, game.carts[Int(cart)], game.herd)).join(" ")
}

pub fn behind_report(cart: Cart, game: Game) -> Text? {
  spec behind = cart.cows_behind(game.carts[Int(cart)], game.herd)
  claim match result {
    none => behind.is_empty()
    some(report) => not behind.is_empty() and report.starts_with("{names(behind)} ha")
  }

  cows = cart.cows_behind(game.carts[Int(cart)], game.herd)
  if cows.is_empty() { return none }
  have = if cows.size == 1 { "has" } else { "have" }
  "{names(cows)} {have} lain down at {cart.lane.phrase}, behind the {cart.title}, "
    + "and will block it tomorrow."
}

pub fn verdict_title(on_show: OnShow, game: Game) -> Text {
  if on_show is :summer(summer) and summer.is_over() {
    return "You opened {summer.markets_opened()} of {week_count} markets."
  }

  if game.phase == :won { "The market can open!" } else { "The market will have to wait." }
}

pub fn verdict_detail(on_show: OnShow, game: Game, ribbon: Ribbon) -> Text {
  outcome = match on_show {
    _ if game.phase != :won => loss_report(game)
    :week(_) => "You cleared the road in {(game.day + 1).with_noun("day", "days")}, "
      + "and earn a {ribbon.name} ribbon."
    :summer(_) => "You cleared the road on {game.weekday(game.day)}."
  }

  match on_show {
    :week(week) if ribbon == :red => "{outcome} Do it in {week.puzzle().par()} for the blue."
    :summer(_) if ribbon != :unearned => "{outcome} The summer earns a {ribbon.name} ribbon."
    else => outcome
  }
}

pub fn loss_report(game: Game) -> Text {
  loss = "Friday is over, with {names(game.herd.in_the_road())} still in the road."
  if not game.are_carts_through() { return loss }
  "{loss} The carts got through today, but they have to come again on Saturday."
}

// `herd` is as it was before the move.
pub fn move_report(herd: Herd, today: Conditions, move: Move) -> Text {
  (cow, to) = (move.cow, move.to.place)
  there = appeal(herd, today, cow, to)
  var reasons = List<Text>()
  if there.ground > 0 { reasons.push("the {to.ground.name}") }
  if there.shade > 0 { reasons.push("the shade") }
  if there.road > 0 {
    reasons.push(if to == :crossroads { "the warmth" } else { "a good scratch" })
  }

  for other in herd.cows_in(to) {
    if today.bonds.between(cow, other) > 0 { reasons.push(other.title) }
  }

  why = if reasons.is_empty() { "to keep her coat clean" } else { "drawn by {listed(reasons)}" }
  minds_the_grit = appeal(herd, today, cow, herd.place(cow)).road < 0
  who = if minds_the_grit { "{cow.title}, freshly brushed," } else { "{cow.title}" }
  "{who} leaves {herd.place(cow).phrase} for {to.phrase}, {why}."
}

pub fn grazing_report(herd: Herd, care: Care) -> Text {
  if Cow.all.all(cow => herd.neighbors(cow).is_empty()) { return "Every cow spends the day alone." }
  grazing = "Neighbors graze together, and grow fonder."
  groomer = care.brushed else return grazing
  groomed = herd.neighbors(groomer)
  if groomed.is_empty() { grazing } else { "{grazing} {groomer.title} grooms {names(groomed)}." }
}

pub fn stall_report(stalls: Stalls) -> Text {
  pairs = List.filled_by(
    stall_count,
    stall => stalls.cows_in(stall).map(cow => "{cow.title}").join(" with "),
  )
  "They doze in pairs: {listed(pairs)}."
}

pub fn dawn_report(morning: Game) -> Text {
  "{morning.weekday(morning.day)} dawns {morning.weather().name}, "
    + "and each cow ambles back to her spot."
}

pub fn thought(herd: Herd, outlook: Conditions, cow: Cow, phase: Phase) -> Text {
  here = herd.place(cow)
  if phase is :won | :lost { return "She ended the week at {here.phrase}." }
  she_is = if phase == :evening { "Tomorrow she'll be" } else { "She's" }
  match wish(herd, outlook, cow) {
    some(move) => "{she_is} tempted to leave {here.phrase} for {move.to.place.phrase}."
    none if here == :crossroads =>
      "{she_is} fast asleep, and will get up only for company she likes."
    none => "{she_is} content at {here.phrase}, unless another cow moves."
  }
}

pub data Question { title: Text, detail: Text }

// What the player is asked before a change throws away something unfinished.
pub fn leaving(shown: Progress, change: Change) -> Question {
  title = match shown.week().kind {
    _ if change == :begin_summer => "Leave your summer for a new one?"
    _ if not shown.shows_summer => "Leave this week?"
    :set(index) => "Leave set week {index + 1} unfinished?"
    :surprise(_) => "Leave your surprise week unfinished?"
  }

  // Only a surprise week is asked about with no day played.
  lost = match change {
    :begin_summer => "its weeks and friendships"
    _ if shown.week().has_begun() => "the days that you've played in it"
    else => "this surprise week"
  }

  Question { title, detail: "You'll lose {lost}, but not your ribbons." }
}

expect names([:fig]) == "Fig"
expect names([:agnes, :fig, :hazel]) == "Agnes, Fig and Hazel"
