// A scene is what the map shows at one moment.
import ./art/cow { Pose }
import ./art/layout { Point }
import ./rules/bonds { Bonds }
import ./rules/carts { Stop }
import ./rules/cows { Cow }
import ./rules/game { Game }
import ./rules/herd { Herd }

pub type Light = day | dusk | night

pub data Figure { key cow: Cow, at: Point, pose: Pose, faces_left: Bool }

pub data Scene { herd: Herd, bonds: Bonds, figures: List<Figure>, carts: List<Stop>, light: Light }

// The scene while the game waits for the player.
pub fn still(game: Game) -> Scene {
  Scene {
    herd: game.herd,
    bonds: game.bonds,
    figures: Cow.all.map(cow => at_rest(game.herd, cow)),
    carts: game.carts[..],
    light: if game.phase is :evening | :lost { :dusk } else { :day },
  }
}

// Cows face the middle of their place, and so each other.
pub fn at_rest(herd: Herd, cow: Cow) -> Figure {
  at = layout.of_spot(herd.spot(cow))
  pose = if herd.place(cow) == :crossroads { Pose.sleeping } else { Pose.lying }
  Figure { cow, at, pose, faces_left: at.x > layout.middle(herd.place(cow)).x }
}

pub fn Figure.walk_to(edit self, to: Point) {
  @faces_left = to.x < @at.x
  @at = to
  @pose = :walking
}
