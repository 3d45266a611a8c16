// Orders the cows around the diagram's ring, with friends near each other so that few lines cross.
import ./rules/bonds { Bond }
import ./rules/cows { Cow, herd_size }

// Returns each cow's position, counting clockwise.
pub fn positions(friendships: [Bond]) -> List<Int> {
  var best = List.filled_by(herd_size, at => at)
  loop {
    before = strain(best, friendships)
    for a in 0..herd_size {
      for b in 0..a {
        var swapped = best
        swapped.swap(a, b)
        if strain(swapped, friendships) < strain(best, friendships) { best = swapped }
      }
    }

    if strain(best, friendships) == before { return best }
  }
}

fn strain(ring: [Int], friendships: [Bond]) -> Int {
  friendships.sum(bond => {
    gap = (ring[Int(bond.a)] - ring[Int(bond.b)]).abs()
    min(gap, herd_size - gap) * bond.hearts
  })
}

test "two friends who'd be across the ring are put side by side" {
  friendships: List<Bond> = [Bond { a: :agnes, b: :ember, hearts: 1 }]
  expect strain(positions(friendships), friendships) == 1
}

test "every cow gets a position of her own" (friendships: List<Bond>) {
  expect positions(friendships).sorted() == [0, 1, 2, 3, 4, 5, 6, 7]
}
