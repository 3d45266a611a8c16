fn every_spot() -> List<Point> {
  Place.all.flat_map(place => List.filled_by(place.room, number => of_spot(Spot { place, number })))
}

// A cow or a cart takes up about this much of the map.
fn overlap(a: Point, b: Point) -> Bool { (a.x - b.x).abs() < 110 and (a.y - b.y).abs() < 60 }

test "no two spots are drawn on top of each other" {
  for spot in every_spot() {
    expect every_spot().count(other => overlap(spot, other)) == 1
  }
}

test "a cart never waits on top of a spot" {
  waiting =
    of_cart(Cart.all[each(0..3)], each(Stop.before_lane, Stop.before_crossroads, Stop.market))
  expect not every_spot().any(spot => overlap(spot, waiting))
}
