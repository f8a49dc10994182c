// How near the animal is to tipping, for the player to read.
import ./rules/balance { center_of_weight, is_overbalanced, leeway }
import ./rules/grid { Side }
import ./rules/scene { Scene }

// The center of weight is `inside / divisor` squares inside the nearer edge of its supports.
pub data Margin { side: Side, inside: Int, divisor: Int }

// It's none if nothing holds the animal up.
pub fn margin_of(scene: Scene) -> Margin? {
  // The player is never told that it's safe when it will tip, or the other way round.
  claim if result is some(margin) {
    (margin.inside < 0) == (is_overbalanced(scene, :left) or is_overbalanced(scene, :right))
  }

  // It names the side that it would tip to, and otherwise the nearer one.
  claim if result is some(margin) {
    (margin.inside < 0) == is_overbalanced(scene, margin.side)
      and leeway(scene, margin.side) == margin.inside
      and every side: Side {
        leeway(scene, side) is some(inside) and margin.inside <= inside
      }
  }

  claim (result is none) == scene.supports().is_empty()

  left = try leeway(scene, :left)
  right = try leeway(scene, :right)
  side = if left < right { Side.left } else { Side.right }
  Margin { side, inside: min(left, right), divisor: center_of_weight(scene.animal).divisor }
}

pub fn Margin.squares(self) -> F64 { F64(@inside) / F64(@divisor) }
