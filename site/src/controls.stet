// The six controls, and what each would do in a scene.
import widgets/shortcuts { Keys }
import ./drawing/figure { Figure }
import ./drawing/film { Shot }
import ./drawing/point { Point }
import ./rules/pose { Move, Part, Pose, Way }
import ./rules/scene { Scene }
import ./rules/swing { swing }
import ./rules/wriggle { Rest }

// A leg has only two poses, so one control does for both ways.
pub table Control | part: Part | way: Way? | keys: Keys {
  tail_to_back    | :tail      | :to_back  | "q"
  tail_to_belly   | :tail      | :to_belly | "w"
  neck_to_back    | :neck      | :to_back  | "a"
  neck_to_belly   | :neck      | :to_belly | "s"
  hind_leg        | :hind_leg  | none      | "z"
  front_leg       | :front_leg | none      | "x"
}

pub fn Control.move(self, pose: Pose) -> Move {
  other_way = if pose.stage(@part) == 0 { Way.to_belly } else { Way.to_back }
  Move { part: @part, way: @way else other_way }
}

pub fn Control.is_open(self, scene: Scene) -> Bool {
  _ = swing(scene, @move(scene.animal.pose)) catch _ { return false }
  true
}

// It lies on the square that the part's tip would pass through, and points the way that it'd go.
pub data Arrow { at: Point, degrees: F64 }

// It's none if the part goes no further. The arrows of an animal that leans lean with it.
pub fn Control.arrow(self, rest: Rest) -> Arrow? {
  @arrow_on(Shot(rest).figure, rest.scene.animal.pose)
}

pub fn Control.arrow_on(self, figure: Figure, pose: Pose) -> Arrow? {
  midway = try pose.swung(@move(pose))
  end = try midway.swung(@move(pose))
  path = [pose, midway, end].map(stage => figure.locate(Point.at(stage.tip(@part))))
  Arrow { at: path[1], degrees: (path[2] - path[0]).degrees() }
}
