// Only Bramble and Duchess may be in the road.
fn herd_with(bramble: Place, duchess: Place) -> Herd {
  Herd.lying_in([:green, bramble, :rickyard, duchess, :sandpit, :pond, :rickyard, :green])
    else panic("they fit")
}

test "a cart stops at the first cow in its way" {
  herd = herd_with(:ford, :crossroads)
  expect Cart.all.map(cart => cart.roll(:home, herd))
    == [:before_crossroads, :before_lane, :before_crossroads]
  expect Cart.apples.waits_for(:before_lane, herd) == [:bramble]
  expect Cart.hay.waits_for(:before_crossroads, herd) == [:duchess]
}

test "a cow in one lane doesn't hold up the others" {
  herd = herd_with(:ford, :green)
  expect Cart.all.map(cart => cart.roll(:home, herd)) == [:market, :before_lane, :market]
}

test "a cow who lies down behind a cart doesn't hold it up" {
  expect Cart.apples.roll(:before_crossroads, herd_with(:ford, :green)) == :market
}
