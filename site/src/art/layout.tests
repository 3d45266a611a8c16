fn every_spot() -> List<Point> {
  Place.all.flat_map(place => List.filled_by(place.room, number => of_spot(Spot { place, number })))
}

// A cow or a cart takes up about this much of the map.
fn overlap(a: Point, b: Point) -> Bool { (a.x - b.x).abs() < 110 and (a.y - b.y).abs() < 60 }

test "no two spots are drawn on top of each other" {
  for spot in every_spot() {
    expect every_spot().count(other => overlap(spot, other)) == 1
  }
}

test "a cart never waits on top of a spot" {
  waiting =
    of_cart(Cart.all[each(0..3)], each(Stop.before_lane, Stop.before_crossroads, Stop.market))
  expect not every_spot().any(spot => overlap(spot, waiting))
}

// The places that have a spot under the straight line that a cart takes to a stop from the one
// before.
fn places_passed(cart: Cart, stop: Stop) -> List<Place> {
  (from, to) = (of_cart(cart, Stop.all[Int(stop) - 1]), of_cart(cart, stop))
  track = List.filled_by(
    101,
    percent => at(
      from.x + (to.x - from.x) * percent / 100,
      from.y + (to.y - from.y) * percent / 100,
    ),
  )
  Place.all.filter(place => spots(place).any(spot => track.any(point => overlap(spot, point))))
}

test "a cart's track covers only the places that the rules make it wait for" {
  cart = Cart.all[each(0..3)]
  expect places_passed(cart, :before_lane) == []
  expect places_passed(cart, :before_crossroads) == [cart.lane]
  expect places_passed(cart, :in_crossroads) == [:crossroads]
  expect places_passed(cart, :market) == [:crossroads]
}

test "a cart's donkey leads on each stretch of its road, going either way" {
  (cart, number) = (Cart.all[each(0..3)], each(1..Stop.all.size))
  (outer, inner) = (Stop.all[number - 1], Stop.all[number])
  market_is_left = of_cart(cart, inner).x < of_cart(cart, outer).x
  expect cart_faces_left(cart, inner, false) == market_is_left
  expect cart_faces_left(cart, outer, true) != market_is_left
}
