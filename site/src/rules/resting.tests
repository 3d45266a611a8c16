import ./bonds { Bond, Hearts }
import ./samples { bonds_of, sample_herd }

fn moves_for(
  friends: [(Cow, Cow, Hearts)],
  care: Care,
  weather: Weather = :sunny,
) -> List<(Cow, Place)> {
  var herd = sample_herd()
  settle(edit herd, Conditions { bonds: bonds_of(friends), weather, care })
    .map(move => (move.cow, move.to.place))
}

test "a place's appeal is her comfort and the friends already there" {
  bonds = bonds_of([(:bramble, :fig, 4), (:bramble, :agnes, 1), (:bramble, :hazel, 2)])
  today = Conditions { bonds, weather: :cloudy, care: Care { shaded: :green } }
  herd = sample_herd()
  expect appeal(herd, today, :bramble, :green)
    == Appeal { ground: 0, road: 0, shade: 1, company: 3 }
  expect appeal(herd, today, :bramble, :ford) == Appeal { ground: 3, road: 2, shade: 0, company: 4 }
  expect appeal(herd, today, :bramble, :pond).total() == 3
}

test "a brushed cow has no use for a lane" {
  expect moves_for([], Care {}) == []
  expect moves_for([], Care { brushed: :ember }) == [(:ember, :sandpit)]
}

test "a cow stays put for a tie, and moves for anything better" {
  expect moves_for([], Care { shaded: :sandpit }) == []
  expect moves_for([], Care { shaded: :sandpit }, weather: :scorching) == [(:ember, :sandpit)]
}

test "one cow's change of habit draws her friends after her" {
  friends: List<(Cow, Cow, Hearts)> = [
    (:ember, :custard, 4), (:custard, :duchess, 2), (:ember, :duchess, 2),
  ]
  expect moves_for(friends[1..], Care { brushed: :ember, shaded: :sandpit }) == [(:ember, :sandpit)]
  expect moves_for(friends, Care { brushed: :ember, shaded: :sandpit })
    == [(:ember, :sandpit), (:custard, :sandpit), (:duchess, :sandpit)]
}

test "comfort alone doesn't wake whoever is in the crossroads" {
  var herd = sample_herd()
  herd.move(:duchess, Spot { place: :green, number: 2 })
  herd.move(:fig, Spot { place: :crossroads, number: 0 })
  care = Care { brushed: :fig, shaded: :pond }
  expect wish(herd, Conditions { bonds: bonds_of([]), weather: :scorching, care }, :fig) is none

  bonds = bonds_of([(:fig, :hazel, 3)])
  expect wish(herd, Conditions { bonds, weather: :scorching, care }, :fig)
    == Move { cow: :fig, to: Spot { place: :green, number: 3 }, gain: 1 }
}

test "the keenest cows get the last spots, and a tie goes by name" {
  care = Care { shaded: :green }
  expect moves_for([(:agnes, :bramble, 4), (:agnes, :custard, 4), (:agnes, :fig, 5)], care)
    == [(:fig, :green), (:bramble, :green)]
}

// The claims settle a tie by the order of the tables, so these pin down what that order is.
expect Cow.all == Cow.all.sorted_by(cow => cow.title)
expect Place.all == Place.all.sorted_by(place => place.is_road)

test "a tie between places goes to the first of them" {
  care = Care { brushed: :ember, shaded: :green }
  expect moves_for([], care, weather: :scorching) == [(:ember, :green)]
  expect moves_for([], care, weather: :sunny) == [(:ember, :sandpit)]
}

// This is `ease`, worked out from the scores that the page shows.
fn contentment(herd: Herd, today: Conditions) -> Int {
  Cow.all.sum(cow => {
    here = appeal(herd, today, cow, herd.place(cow))
    2 * here.total() - here.company
  })
}

test "every move leaves the whole herd more content, so it settles" (
  friends: List<Bond>,
  weather: Weather,
  care: Care,
) {
  today = Conditions { bonds: Bonds(friends), weather, care }
  var settled = sample_herd(), herd = sample_herd()
  for move in settle(edit settled, today) {
    before = contentment(herd, today)
    expect wish(herd, today, move.cow) == move
    if herd.is_free(move.to) { herd.move(move.cow, move.to) }
    expect contentment(herd, today) == before + 2 * move.gain
  }

  expect herd == settled
}

test "a cow passes over a closed pasture for the next best, or else stays put" {
  today = Conditions { bonds: bonds_of([]), weather: :sunny, care: Care { brushed: :ember } }
  expect wish(sample_herd(), today, :ember)?.to.place == :sandpit
  closed = Conditions { ..today, closed: :sandpit }
  expect wish(sample_herd(), closed, :ember) is none
  hot = Conditions { ..closed, weather: :scorching, care: Care { brushed: :ember, shaded: :pond } }
  expect wish(sample_herd(), hot, :ember)?.to.place == :pond
}
