// The six controls, and what each would do in a scene.
import widgets/shortcuts { Keys }
import ./drawing/point { Point }
import ./rules/pose { Move, Part, Pose, Way }
import ./rules/scene { Scene }
import ./rules/swing { swing }

// A leg has only two poses, so one control does for both ways.
pub table Control | part: Part | way: Way? | keys: Keys {
  tail_to_back    | :tail      | :to_back  | "q"
  tail_to_belly   | :tail      | :to_belly | "w"
  neck_to_back    | :neck      | :to_back  | "a"
  neck_to_belly   | :neck      | :to_belly | "s"
  hind_leg        | :hind_leg  | none      | "z"
  front_leg       | :front_leg | none      | "x"
}

pub fn Control.move(self, pose: Pose) -> Move {
  other_way = if pose.stage(@part) == 0 { Way.to_belly } else { Way.to_back }
  Move { part: @part, way: @way else other_way }
}

pub fn Control.is_open(self, scene: Scene) -> Bool {
  _ = swing(scene, @move(scene.animal.pose)) catch _ { return false }
  true
}

// It lies on the square that the part's tip would pass through, and points the way that it'd go.
pub data Arrow { at: Point, degrees: F64 }

// It's none if the part goes no further.
pub fn Control.arrow(self, scene: Scene) -> Arrow? {
  animal = scene.animal
  move = @move(animal.pose)
  midway = try animal.pose.swung(move)
  end = try midway.swung(move)
  travel = Point.at(animal.placement.locate(end.tip(move.part))) - Point.at(animal.tip(move.part))
  Arrow {
    at: Point.middle_of(animal.placement.locate(midway.tip(move.part))),
    degrees: travel.degrees(),
  }
}
