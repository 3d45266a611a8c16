// Each day, three carts try for the market. Each comes up its own lane, and then over the
// crossroads. At night it goes home the same way.
import ./cows { Cow }
import ./herd { Herd }
import ./village { Place }

pub table Cart | title: Str   | lane: Place {
  hay          | "hay cart"   | :hay_lane
  apples       | "apple cart" | :ford
  flour        | "flour cart" | :mill_lane
}

pub const cart_count = 3

// The points of a cart's journey, in order.
pub type Stop = home | before_lane | before_crossroads | in_crossroads | market

// Whether a cart drives over a place on its way between two stops.
pub spec fn drives_over(cart: Cart, from: Stop, to: Stop, place: Place) -> Bool {
  (place == cart.lane and Int(from) <= Int(Stop.before_lane) < Int(to))
    or (place == :crossroads and from != to and Int(to) >= Int(Stop.in_crossroads))
}

// Whether a cow is lying just ahead of a cart that's at this stop.
pub spec fn is_held_up(cart: Cart, stop: Stop, herd: Herd) -> Bool {
  any cow: Cow {
    (stop == :before_lane and herd.place(cow) == cart.lane)
      or (stop == :before_crossroads and herd.place(cow) == :crossroads)
  }
}

// Returns how far a cart gets before it has to wait.
pub fn Cart.roll(self, from: Stop, herd: Herd) -> Stop {
  // A cart always waits for a cow to move, and never turns back.
  claim every cow: Cow { not drives_over(self, from, result, herd.place(cow)) }
  claim Int(result) >= Int(from)

  // It waits for nothing else.
  claim if every cow: Cow { herd.place(cow) != @lane and herd.place(cow) != :crossroads } {
    result == :market
  }

  match from {
    :home | :before_lane if herd.has_cow_in(@lane) => :before_lane
    :home | :before_lane if herd.has_cow_in(:crossroads) => :before_crossroads
    _ if herd.has_cow_in(:crossroads) => from
    else => :market
  }
}

// Takes each cart one stop toward home, unless it has to wait for a place that a cow has taken. The
// carts choose in their order, so the first that's at the market gets the crossroads.
pub fn one_stop_back(carts: [Stop], taken: [Place]) -> List<Stop> {
  var next = List<Stop>()
  for cart in Cart.all {
    next.push(match carts[Int(cart)] {
      :market if taken.has(:crossroads) or next.has(:in_crossroads) => :market
      :market => :in_crossroads
      :in_crossroads => :before_crossroads
      :before_crossroads if taken.has(cart.lane) => :before_crossroads
      :before_crossroads => :before_lane
      :before_lane | :home => :home
    })
  }

  next
}

// The cows that a cart at this stop is waiting for.
pub fn Cart.waits_for(self, stop: Stop, herd: Herd) -> List<Cow> {
  match stop {
    :before_lane => herd.cows_in(@lane)
    :before_crossroads => herd.cows_in(:crossroads)
    else => []
  }
}

// The cows who are lying in a cart's lane, if a cart at this stop has passed it.
pub fn Cart.cows_behind(self, stop: Stop, herd: Herd) -> List<Cow> {
  claim every cow: Cow {
    result.has(cow) == (herd.place(cow) == @lane and drives_over(self, :home, stop, @lane))
  }

  match stop {
    :home | :before_lane => []
    :before_crossroads | :in_crossroads | :market => herd.cows_in(@lane)
  }
}
