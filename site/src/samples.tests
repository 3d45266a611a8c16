// A herd that the tests of the rules share.
import ./bonds { Bond, Bonds, Hearts }
import ./cows { Cow }
import ./herd { Herd }

// Every cow is on her favorite ground. Agnes and Hazel share the green, and the rest lie alone.
// Bramble, Custard, Duchess and Ember are in the road.
pub fn sample_herd() -> Herd {
  Herd.lying_in([:green, :ford, :hay_lane, :crossroads, :mill_lane, :pond, :rickyard, :green])
    else panic("the sample herd fits")
}

pub fn bonds_of(friends: [(Cow, Cow, Hearts)]) -> Bonds {
  Bonds(friends.map(((a, b, hearts)) => Bond { a, b, hearts }))
}
