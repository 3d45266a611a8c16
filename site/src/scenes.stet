// A scene is what the map shows at one moment.
import ./art/cow { Pose }
import ./art/layout { Point }
import ./rules/bonds { Bonds }
import ./rules/carts { Cart, Stop }
import ./rules/cows { Cow, herd_size }
import ./rules/game { Game }
import ./rules/herd { Herd }
import ./rules/village { Place }

pub type Light = day | dusk | night

pub data Figure { key cow: Cow, at: Point, pose: Pose, faces_left: Bool }

pub data Scene {
  day: Int,
  herd: Herd,
  bonds: Bonds,
  figures: List<Figure>,
  carts: List<Stop>,
  is_homeward: Bool = false,
  light: Light,
}

// Whether each cow is drawn at the spot that this herd gives her, or on her way to it.
pub spec fn Scene.shows(self, herd: Herd) -> Bool {
  @figures.size == herd_size and every cow: Cow {
    @figures[Int(cow)].cow == cow and @figures[Int(cow)].at == layout.of_spot(herd.spot(cow))
  }
}

pub fn Scene.is_herd_indoors(self) -> Bool { @figures.all(figure => figure.pose == :indoors) }

// The places that a cart has to wait for. There are none once the cows are indoors, though `herd`
// still has the spots that they'll go back to.
pub fn Scene.places_taken(self) -> List<Place> {
  if @is_herd_indoors() { [] } else { Cow.all.map(cow => @herd.place(cow)) }
}

pub fn Scene.faces_left(self, cart: Cart) -> Bool {
  layout.cart_faces_left(cart, @carts[Int(cart)], @is_homeward)
}

// The scene while the game waits for the player.
pub fn still(game: Game) -> Scene {
  claim result.shows(game.herd)
  claim result.day == game.day
  claim result.herd == game.herd and result.bonds == game.bonds and result.carts == game.carts[..]

  Scene {
    day: game.day,
    herd: game.herd,
    bonds: game.bonds,
    figures: Cow.all.map(cow => at_rest(game.herd, cow)),
    carts: game.carts[..],
    light: if game.phase is :evening | :lost { :dusk } else { :day },
  }
}

// Cows face the middle of their place, and so each other.
pub fn at_rest(herd: Herd, cow: Cow) -> Figure {
  at = layout.of_spot(herd.spot(cow))
  pose = if herd.place(cow) == :crossroads { Pose.sleeping } else { Pose.lying }
  Figure { cow, at, pose, faces_left: at.x > layout.middle(herd.place(cow)).x }
}

pub fn Figure.walk_to(edit self, to: Point) {
  @faces_left = to.x < @at.x
  @at = to
  @pose = :walking
}
