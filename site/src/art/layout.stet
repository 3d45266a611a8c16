// Where things are on the map. A point is where something meets the ground.
import ../rules/carts { Cart, Stop }
import ../rules/village { Place, Spot }

pub const width = 1200
pub const height = 760

pub data Point { x: Int, y: Int }

fn at(x: Int, y: Int) -> Point { Point { x, y } }

pub fn Point.translation(self) -> Text { "translate({@x} {@y})" }

pub const barn_door = at(415, 135)

pub table middle(place: Place) -> Point {
  :green      => at(600, 622)
  :rickyard   => at(602, 212)
  :pond       => at(240, 396)
  :sandpit    => at(985, 402)
  :hay_lane   => at(265, 260)
  :ford       => at(265, 540)
  :mill_lane  => at(935, 540)
  :crossroads => at(600, 400)
}

table spots(place: Place) -> List<Point> {
  :green      => [at(532, 598), at(664, 592), at(528, 686), at(668, 682)]
  :rickyard   => [at(530, 200), at(670, 200), at(596, 276)]
  :pond       => [at(188, 358), at(312, 408), at(186, 452)]
  :sandpit    => [at(1030, 372), at(908, 412), at(1028, 464)]
  :hay_lane   => [at(206, 246), at(326, 296)]
  :ford       => [at(206, 578), at(326, 528)]
  :mill_lane  => [at(874, 528), at(994, 578)]
  :crossroads => [at(596, 414)]
}

pub fn of_spot(spot: Spot) -> Point { spots(spot.place)[spot.number] }

pub proof fn no_two_spots_share_a_point(a: Spot, b: Spot) {
  claim a == b or of_spot(a) != of_spot(b)
}

pub table sign(place: Place) -> Point {
  :green      => at(600, 730)
  :rickyard   => at(734, 258)
  :pond       => at(66, 400)
  :sandpit    => at(1132, 418)
  :hay_lane   => at(318, 178)
  :ford       => at(350, 598)
  :mill_lane  => at(856, 598)
  :crossroads => at(600, 474)
}

pub table parasol(place: Place) -> Point {
  :green    => at(600, 622)
  :rickyard => at(600, 186)
  :pond     => at(258, 400)
  else      => at(962, 392)
}

pub table of_cart(cart: Cart, stop: Stop) -> Point {
  _       | :in_crossroads     => at(600, 412)
  :hay    | :home              => at(-90, 122)
  :hay    | :before_lane       => at(80, 194)
  :hay    | :before_crossroads => at(462, 354)
  :hay    | :market            => at(1040, 192)
  :apples | :home              => at(-90, 702)
  :apples | :before_lane       => at(80, 630)
  :apples | :before_crossroads => at(456, 472)
  :apples | :market            => at(1104, 252)
  :flour  | :home              => at(1290, 702)
  :flour  | :before_lane       => at(1120, 630)
  :flour  | :before_crossroads => at(744, 472)
  :flour  | :market            => at(962, 254)
}

// A cart faces the way that it was going when it came to this stop. Only the flour cart's road
// bends back, at the crossroads.
pub table cart_faces_left(cart: Cart, stop: Stop, is_homeward: Bool) -> Bool {
  :flour | :market                   | false => false
  :flour | _                         | false => true
  :flour | :market or :in_crossroads | true  => true
  :flour | _                         | true  => false
  _      | _                         | false => false
  _      | _                         | true  => true
}
