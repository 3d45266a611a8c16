// How fond the cows are of each other.
import json { Json }
import ./cows { Cow, herd_size }

pub const most_hearts = 5

pub type Hearts = Int where 0 <= it <= most_hearts

// A pair has one entry, whichever of the two is named first, so a friendship is always mutual.
pub type Bonds { hearts: [Hearts; herd_size * herd_size] }

pub data Bond is Json { a: Cow, b: Cow, hearts: Hearts }

fn entry(a: Cow, b: Cow) -> Int { min(Int(a), Int(b)) * herd_size + max(Int(a), Int(b)) }

// Any pair that isn't listed are strangers.
pub fn Bonds.new(friendships: [Bond]) -> Bonds {
  claim every a: Cow {
    every b: Cow {
      a == b or result.between(a, b) == hearts_listed(friendships, a, b)
    }
  }

  var bonds = Bonds { hearts: [0; herd_size * herd_size] }
  for bond in friendships { bonds.hearts[entry(bond.a, bond.b)] = bond.hearts }
  bonds
}

// A pair may be listed either way round, and its last listing counts.
spec fn hearts_listed(friendships: [Bond], a: Cow, b: Cow) -> Int {
  last = friendships.last() else return 0
  if (last.a == a and last.b == b) or (last.a == b and last.b == a) { return last.hearts }
  hearts_listed(friendships[..friendships.size - 1], a, b)
}

pub fn Bonds.between(self, a: Cow, b: Cow) -> Hearts {
  if a == b { 0 } else { @hearts[entry(a, b)] }
}

// Lists each pair of friends once.
pub fn Bonds.friendships(self) -> List<Bond> {
  Cow.all
    .flat_map(a => Cow.all.map(b => Bond { a, b, hearts: @between(a, b) }))
    .filter(bond => Int(bond.a) < Int(bond.b) and bond.hearts > 0)
}

// Adds to each pair's hearts, up to the limit. `gain` is asked about a pair in the order of their
// names.
pub fn Bonds.grow(edit self, gain: pure fn(Cow, Cow) -> Hearts) {
  claim every a: Cow {
    every b: Cow {
      if Int(a) < Int(b) {
        @between(a, b) == min(old @between(a, b) + gain(a, b), most_hearts)
      }
    }
  }

  for at in 0..herd_size * herd_size {
    (a, b) = (Cow.all[at / herd_size], Cow.all[at % herd_size])
    if Int(a) < Int(b) { @hearts[at] = min(@hearts[at] + gain(a, b), most_hearts) }
  }
}

// The bonds as they are after a summer's weekend.
pub fn Bonds.halved(self) -> Bonds {
  claim every a: Cow {
    every b: Cow { result.between(a, b) == @between(a, b) / 2 }
  }

  var hearts = @hearts
  for at in 0..herd_size * herd_size { hearts[at] = @hearts[at] / 2 }
  Bonds { hearts }
}

pub proof fn friendship_is_mutual(bonds: Bonds, a: Cow, b: Cow) {
  claim bonds.between(a, b) == bonds.between(b, a)
}
