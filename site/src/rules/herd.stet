// Where each cow lies.
import json { Json }
import ./cows { Cow, herd_size }
import ./village { Place, Spot }

pub type Herd { spots: [Spot; herd_size] }
  // SPEC.md: "No two cows occupy one spot."
  claim every a in 0..herd_size {
    every b in 0..herd_size { a == b or @spots[a] != @spots[b] }
  }

pub Herd is Json

// Takes a place for each cow, in the order of their names. It's none if they don't all fit.
pub fn Herd.lying_in(places: [Place]) -> Herd? {
  if places.size != herd_size { return none }
  var spots = [Spot { place: :green, number: 0 }; herd_size]
  for at, place in places {
    number = places[..at].count(earlier => earlier == place)
    if number >= place.room { return none }
    spots[at] = Spot { place, number }
  }

  Herd { spots }
}

// Every cow is on her favorite ground, and only Duchess is in the road.
pub fn Herd.on_favorite_ground() -> Herd {
  Herd.lying_in([:green, :pond, :rickyard, :crossroads, :sandpit, :pond, :rickyard, :green])
    else panic("every ground has room for the cows who love it")
}

pub fn Herd.spot(self, cow: Cow) -> Spot { @spots[Int(cow)] }

pub fn Herd.place(self, cow: Cow) -> Place { @spots[Int(cow)].place }

pub fn Herd.cows_in(self, place: Place) -> List<Cow> { Cow.all.filter(cow => @place(cow) == place) }

pub fn Herd.neighbors(self, cow: Cow) -> List<Cow> {
  @cows_in(@place(cow)).filter(other => other != cow)
}

pub fn Herd.has_cow_in(self, place: Place) -> Bool { Cow.all.any(cow => @place(cow) == place) }

pub fn Herd.in_the_road(self) -> List<Cow> { Cow.all.filter(cow => @place(cow).is_road) }

pub fn Herd.is_clear_of_the_road(self) -> Bool { Cow.all.all(cow => not @place(cow).is_road) }

pub fn Herd.is_free(self, spot: Spot) -> Bool {
  claim result == every cow: Cow { @spot(cow) != spot }

  not @spots.has(spot)
}

pub fn Herd.free_spot(self, place: Place) -> Spot? {
  claim match result {
    some(spot) => spot.place == place and @is_free(spot)
    none => every number in 0..place.room { not @is_free(Spot { place, number }) }
  }

  for number in 0..place.room {
    spot = Spot { place, number }
    if @is_free(spot) { return spot }
  }

  none
}

pub fn Herd.move(edit self, cow: Cow, to: Spot) {
  proved require @is_free(to)
  claim @spot(cow) == to
  claim every other: Cow { other == cow or @spot(other) == old @spot(other) }
  claim self == old @moved(cow, to)

  @spots[Int(cow)] = to
}

// The herd as it would be after `move`. Nobody moves to a spot that's taken.
pub spec fn Herd.moved(self, cow: Cow, to: Spot) -> Herd {
  if not @is_free(to) { return self }
  var spots = @spots
  spots[Int(cow)] = to
  Herd { spots }
}

pub proof fn no_two_cows_share_a_spot(herd: Herd, a: Cow, b: Cow) {
  claim a == b or herd.spot(a) != herd.spot(b)
}
