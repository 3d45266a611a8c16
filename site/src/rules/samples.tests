// A herd that the tests of the rules share.
import ./bonds { Bond, Bonds, Hearts }
import ./cows { Cow }
import ./herd { Herd }

// This is how strangers settle. Agnes and Hazel are on the green, and each of the other six is on
// the stretch of road that has her favorite ground.
pub fn sample_herd() -> Herd {
  Herd.lying_in([:green, :ford, :hay_lane, :crossroads, :mill_lane, :ford, :hay_lane, :green])
    else panic("the sample herd fits")
}

pub fn bonds_of(friends: [(Cow, Cow, Hearts)]) -> Bonds {
  Bonds(friends.map(((a, b, hearts)) => Bond { a, b, hearts }))
}
