// A herd, and choices for it, that the tests share.
import ./bonds { Bond, Bonds, Hearts }
import ./cows { Cow }
import ./herd { Herd }
import ./resting { Care, pastures }
import ./stalls { Stalls }

// This is how strangers settle. Agnes and Hazel are on the green, and each of the other six is on
// the stretch of road that has her favorite ground.
pub fn sample_herd() -> Herd {
  Herd.lying_in([:green, :ford, :hay_lane, :crossroads, :mill_lane, :ford, :hay_lane, :green])
    else panic("the sample herd fits")
}

pub fn bonds_of(friends: [(Cow, Cow, Hearts)]) -> Bonds {
  Bonds(friends.map(((a, b, hearts)) => Bond { a, b, hearts }))
}

// Each of the 45 ways to spend a morning, with the brush, the parasol, both or neither.
pub fn every_care() -> List<Care> {
  cows = Cow.all.map(cow => some(cow)) + [none]
  places = pastures.map(pasture => some(pasture)) + [none]
  cows.flat_map(brushed => places.map(shaded => Care { brushed, shaded }))
}

expect Set.of(every_care()).size == 45

// Each of the 105 ways to pair off the herd.
pub fn every_pairing() -> List<Stalls> { pairings(Stalls(), Cow.all) }

fn pairings(stalls: Stalls, unpaired: [Cow]) -> List<Stalls> {
  host = unpaired.first() else return [stalls]
  unpaired[1..].flat_map(guest => {
    var next = stalls
    next.pair(host, guest)
    pairings(next, unpaired[1..].filter(cow => cow != guest))
  })
}

expect Set.of(every_pairing()).size == 105
