import ./point { Point }
import ../rules/animal { Animal, Placement }
import ../rules/balance { center_of_weight }
import ../rules/grid { Cell }

// The animal as it's drawn, at any angle. All its points but `origin` are on its own grid, where
// the middles of squares are at whole numbers.
pub data Figure {
  origin: Point,
  degrees: F64,
  mirror: F64,
  mid_tail: Point,
  club: Point,
  head: Point,
  hind_foot: Point,
  front_foot: Point,
  center: Point,
}

pub fn Figure.new(animal: Animal) -> Figure {
  (placement, pose) = (animal.placement, animal.pose)
  upright = Animal(Placement { origin: Cell(0, 0), turns: 0, facing: :right }, pose)
  center = center_of_weight(upright)
  Figure {
    origin: Point.middle_of(placement.origin),
    degrees: 90.0 * F64(placement.turns),
    mirror: F64(placement.facing.sign),
    mid_tail: Point.at(pose.mid_tail()),
    club: Point.at(pose.tip(:tail)),
    head: Point.at(pose.tip(:neck)),
    hind_foot: Point.at(pose.tip(:hind_leg)),
    front_foot: Point.at(pose.tip(:front_leg)),
    center: Point(F64(center.x), F64(center.y)) / F64(center.divisor) - Point(0.5, 0.5),
  }
}

// Where a point of its own grid is in the gully.
pub fn Figure.locate(self, own: Point) -> Point {
  @origin + Point(own.x * @mirror, own.y).turned(@degrees)
}

pub fn Figure.transform(self) -> Text {
  "translate({@origin.svg()}) rotate({@degrees.to_fixed(1)}) scale({@mirror.to_fixed(0)} 1)"
}
