// The days and nights that lead up to a market.
import json { Json }
import ./bonds { Bonds, Hearts, most_hearts }
import ./carts { Cart, Stop, cart_count, drives_over, is_held_up }
import ./cows { Cow }
import ./herd { Herd }
import ./resting {
  Care, Conditions, Move, Pasture, Weather, after_moves, are_in_turn, chose_to_go, has_friend_in,
  is_content, only_company_keeps_duchess_away, pastures, settle, wish,
}
import ./stalls { Stalls }

pub const grazing_hearts = 1
pub const grooming_hearts = 2
pub const stall_hearts = 2

const weekdays: List<Text> = ["Monday", "Tuesday", "Wednesday", "Thursday", "Friday"]

// The weather for each day that the player has. The last is Friday, since market day is Saturday.
pub type Forecast = List<Weather> where 1 <= it.size <= 5

pub type Phase = morning | evening | won | lost

pub type Step = day(Care) | night(Stalls)
pub Step is Json

// Only `play` can change a game, so its claims cover all that can happen to one.
pub type Game {
  pub readonly forecast: Forecast,
  pub readonly closed: Pasture?,
  pub readonly day: Int,
  pub readonly phase: Phase,
  pub readonly herd: Herd,
  pub readonly bonds: Bonds,
  pub readonly care: Care,
  pub readonly stalls: Stalls,
  pub readonly carts: [Stop; cart_count],
}
  claim 0 <= @day < @forecast.size
  claim if @phase == :evening { @day + 1 < @forecast.size }

  // No cow ever lies in a closed pasture, and it's never shaded.
  claim every cow: Cow { @closed != @herd.place(cow) }
  claim @closed is none or @care.shaded != @closed

  // A week is never lost before Friday, or with the road clear.
  claim if @phase == :lost {
    @day + 1 == @forecast.size and any cow: Cow { @herd.place(cow).is_road }
  }

  // On any day, a cart that isn't at the market has a cow lying just ahead of it.
  claim every cart: Cart {
    @carts[Int(cart)] == :market or is_held_up(cart, @carts[Int(cart)], @herd)
  }

pub fn Game.new(
  herd: Herd,
  bonds: Bonds,
  take forecast: Forecast,
  closed: Pasture? = none,
  stalls: Stalls = Stalls(),
) -> Game {
  require Cow.all.all(cow => closed != herd.place(cow))

  claim result.herd == herd and result.bonds == bonds and result.forecast == forecast
  claim result.closed == closed and result.stalls == stalls
  claim result.day == 0 and result.phase == :morning

  // The carts have set out on the first morning too, and haven't driven over a cow.
  claim every cart: Cart {
    every cow: Cow {
      not drives_over(cart, :home, result.carts[Int(cart)], herd.place(cow))
    }
  }

  Game {
    forecast,
    closed,
    day: 0,
    phase: :morning,
    herd,
    bonds,
    care: Care {},
    stalls,
    carts: morning_carts(herd),
  }
}

pub fn Game.weekday(self, day: Int) -> Text {
  claim (result == "Friday") == (day + 1 == @forecast.size)

  weekdays[weekdays.size - @forecast.size + day]
}

pub fn Game.is_over(self) -> Bool { @phase is :won | :lost }

// How many more days can be played.
pub fn Game.days_left(self) -> Int {
  match @phase {
    :morning => @forecast.size - @day
    :evening => @forecast.size - @day - 1
    :won | :lost => 0
  }
}

pub fn Game.are_carts_through(self) -> Bool { @carts.all(stop => stop == :market) }

pub fn Game.weather(self) -> Weather { @forecast[@day] }

pub fn Game.conditions(self, care: Care) -> Conditions {
  claim result == Conditions { bonds: @bonds, weather: @forecast[@day], care, closed: @closed }

  Conditions { bonds: @bonds, weather: @weather(), care, closed: @closed }
}

pub fn Game.open_pastures(self) -> List<Pasture> { pastures.filter(pasture => @closed != pasture) }

// Whether a step would shade the pasture that's closed.
pub fn Game.forbids(self, step: Step) -> Bool {
  step is :day(care) and care.shaded is some(shaded) and @closed == shaded
}

// Whether it's the time for a step, and the step shades no closed pasture.
pub spec fn Game.allows(self, step: Step) -> Bool {
  match step {
    :day(care) => @phase == :morning and (care.shaded is none or care.shaded != @closed)
    :night(_) => @phase == :evening
  }
}

// The moves that the cows would make today, given this care.
pub fn Game.moves(self, care: Care) -> List<Move> {
  claim terminates
  claim never panics
  claim are_in_turn(@herd, @conditions(care), result)

  var herd = copy @herd
  settle(edit herd, @conditions(care))
}

// Passes a day or a night. Returns false if it isn't the time for that, or the step is forbidden.
pub fn Game.play(edit self, step: Step) -> ignorable Bool {
  claim terminates
  claim never panics
  claim result == old @allows(step)
  claim if not result { identical(self, old self) }

  // SPEC.md: "Bonds grow only through time actually spent together."
  // That time always counts until a bond is full.
  claim every a: Cow {
    every b: Cow {
      if result and a != b and were_together(@herd, step, a, b) {
        @bonds.between(a, b) >= min(old @bonds.between(a, b) + 1, most_hearts)
      } else {
        @bonds.between(a, b) == old @bonds.between(a, b)
      }
    }
  }

  // A pair gains just the hearts that the rules give it, up to five.
  claim every a: Cow {
    every b: Cow {
      if result and a != b {
        @bonds.between(a, b) == min(old @bonds.between(a, b) + hearts_due(@herd, step, a, b), 5)
      }
    }
  }

  // A day leaves each cow where she's content, and a night moves nobody.
  claim if result and step is :day(care) {
    every cow: Cow { wish(@herd, old @conditions(care), cow) is none }
  }

  claim if step is :night(_) { @herd == old @herd }

  // SPEC.md: "A cow picks her resting place by comfort and the friends already there."
  // A day makes the moves that the cows choose, and no others, until none has a better place.
  claim if result and step is :day(care) {
    @herd == after_moves(old @herd, old @moves(care))
      and every cow: Cow { is_content(@herd, old @conditions(care), cow) }
  }

  // SPEC.md: "The cow asleep in the crossroads will move only for company she likes."
  // Nor is any other cow pushed.
  claim if result and step is :day(care) {
    every cow: Cow {
      @herd.spot(cow) == old @herd.spot(cow)
        or chose_to_go(old @herd, old @bonds, old @moves(care), cow)
    }
  }

  // A friend who moves on can't lure Duchess away, since she goes back if the crossroads is free.
  claim if result and step is :day(_) and every cow: Cow { @herd.place(cow) != :crossroads } {
    has_friend_in(@herd, old @bonds, :duchess, @herd.place(:duchess))
  }

  // SPEC.md: "Carts always wait for a cow to move."
  // So none drives over her. The carts go home for the night, and set out again each morning.
  claim every cart: Cart {
    every cow: Cow {
      not result
        or not drives_over(
          cart,
          if step is :day(_) { old @carts[Int(cart)] } else { Stop.home },
          @carts[Int(cart)],
          @herd.place(cow),
        )
    }
  }

  // Nor does a cart go back by day, over a cow who has lain down behind it.
  claim if step is :day(_) {
    every cart: Cart { Int(@carts[Int(cart)]) >= Int(old @carts[Int(cart)]) }
  }

  // A day wins the game just when it leaves the road clear, and then every cart is at the market.
  claim if result and step is :day(_) {
    (@phase == :won) == every cow: Cow { not @herd.place(cow).is_road }
  }

  claim if result and @phase == :won {
    every cart: Cart { @carts[Int(cart)] == :market }
  }

  // A day that doesn't win leads to its evening, unless it's Friday, when the week is lost.
  claim if result and step is :day(_) and @phase != :won {
    @phase == if @day + 1 == @forecast.size { :lost } else { :evening }
  }

  // Only a night turns the calendar. It brings the next morning, with no brushing or shade left.
  claim @forecast == old @forecast and @closed == old @closed
  claim if result {
    match step {
      :day(care) => @day == old @day and @care == care and @stalls == old @stalls
      :night(stalls) =>
        @day == old @day + 1 and @phase == :morning and @care == Care {} and @stalls == stalls
    }
  }

  if @forbids(step) { return false }
  match step {
    :day(care) if @phase == :morning => @pass_day(care)
    :night(stalls) if @phase == :evening => @pass_night(stalls)
    else => return false
  }

  true
}

spec fn were_together(herd: Herd, step: Step, a: Cow, b: Cow) -> Bool {
  match step {
    :day(_) => herd.place(a) == herd.place(b)
    :night(stalls) => stalls.are_shared(a, b)
  }
}

// These are the README's numbers, written out again so that the claim doesn't lean on the code's.
spec fn hearts_due(herd: Herd, step: Step, a: Cow, b: Cow) -> Int {
  if not were_together(herd, step, a, b) { return 0 }
  match step {
    :day(care) if care.brushed == a or care.brushed == b => 2
    :day(_) => 1
    :night(_) => 2
  }
}

fn Game.pass_day(edit self, care: Care) {
  proved require @allows(:day(care))

  today = @conditions(care)
  var herd = @herd
  _ = settle(edit herd, today)
  proof only_company_keeps_duchess_away(herd, today)
  @bonds.grow((a, b) => hearts_from_day(herd, care, a, b))
  @carts = roll_carts(@carts, herd)
  @herd = herd
  @care = care
  @phase = if herd.is_clear_of_the_road() {
    :won
  } else if @day + 1 == @forecast.size {
    :lost
  } else {
    :evening
  }
}

// The herd isn't changed, since each cow goes back to her own spot in the morning.
fn Game.pass_night(edit self, stalls: Stalls) {
  proved require @phase == :evening

  @bonds.grow((a, b) => if stalls.are_shared(a, b) { stall_hearts } else { 0 })
  @stalls = stalls
  @care = Care {}
  @carts = morning_carts(@herd)
  @phase = :morning
  @day += 1
}

// Cows in one place graze together, and a brushed cow passes it on by grooming the others there.
fn hearts_from_day(herd: Herd, care: Care, a: Cow, b: Cow) -> Hearts {
  if herd.place(a) != herd.place(b) { return 0 }
  if care.brushed == a or care.brushed == b { grooming_hearts } else { grazing_hearts }
}

fn morning_carts(herd: Herd) -> [Stop; cart_count] { roll_carts([:home, :home, :home], herd) }

fn roll_carts(from: [Stop; cart_count], herd: Herd) -> [Stop; cart_count] {
  var stops = from
  for cart in Cart.all { stops[Int(cart)] = cart.roll(from[Int(cart)], herd) }
  stops
}

// Returns the game as it would be after these steps.
pub fn Game.after(self, steps: [Step]) -> Game {
  claim terminates
  claim never panics
  claim result.closed == @closed

  var game = self
  for step in steps { game.play(step) }
  game
}

// The page gets its game from `after`, so this carries the claims of `play` over to that game.
pub proof fn after_plays_each_step(game: Game, steps: [Step]) {
  claim game.after(steps) == match steps.last() {
    none => game
    some(last) => played(game.after(steps[..steps.size - 1]), last)
  }
}

// A cow who's behind a cart in the evening does hold it up the next morning.
pub proof fn a_cow_behind_blocks_tomorrow(evening: Game, stalls: Stalls, cart: Cart, cow: Cow) {
  spec morning = played(evening, :night(stalls))

  require evening.phase == :evening
  require cart.cows_behind(evening.carts[Int(cart)], evening.herd).has(cow)

  claim cart.waits_for(morning.carts[Int(cart)], morning.herd).has(cow)
}

// If the carts were held up in the morning and all get through, then any cow who's still in the
// road is behind one of them. So there's always a cow to point out when such a day doesn't win.
pub proof fn only_cows_behind_outlast_the_carts(morning: Game, care: Care, cow: Cow) {
  spec evening = played(morning, :day(care))

  require morning.phase == :morning and not morning.are_carts_through()
  require evening.are_carts_through() and evening.herd.place(cow).is_road

  claim any cart: Cart {
    cart.cows_behind(evening.carts[Int(cart)], evening.herd).has(cow)
  }
}

spec fn played(game: Game, step: Step) -> Game {
  var next = game
  next.play(step)
  next
}
