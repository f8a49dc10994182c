import ./point { Point }
import ../rules/animal { Animal, Placement }
import ../rules/balance { center_of_weight }
import ../rules/grid { Cell }
import ../rules/tilt { Tilt, whole }

// The animal as it's drawn, at any angle. All its points but `origin` are on its own grid, where
// the middles of squares are at whole numbers.
pub data Figure {
  origin: Point,
  degrees: F64,
  mirror: F64,
  mid_tail: Point,
  club: Point,
  head: Point,
  hind_foot: Point,
  front_foot: Point,
  center: Point,
  squares: List<(Point, Int)>,  // Each has its weight.
}

pub fn Figure.new(animal: Animal) -> Figure {
  (placement, pose) = (animal.placement, animal.pose)
  upright = Animal(Placement { origin: Cell(0, 0), turns: 0, facing: :right }, pose)
  center = center_of_weight(upright)
  Figure {
    origin: Point.middle_of(placement.origin),
    degrees: 90.0 * F64(placement.turns),
    mirror: F64(placement.facing.sign),
    mid_tail: Point.at(pose.mid_tail()),
    club: Point.at(pose.tip(:tail)),
    head: Point.at(pose.tip(:neck)),
    hind_foot: Point.at(pose.tip(:hind_leg)),
    front_foot: Point.at(pose.tip(:front_leg)),
    center: Point(F64(center.x), F64(center.y)) / F64(center.divisor) - Point(0.5, 0.5),
    squares: upright.squares.map(square => (Point.at(square.cell), square.weight)),
  }
}

// Where a point of its own grid is in the gully.
pub fn Figure.locate(self, own: Point) -> Point {
  @origin + Point(own.x * @mirror, own.y).turned(@degrees)
}

pub fn Figure.transform(self) -> Text {
  "translate({@origin.svg()}) rotate({@degrees.to_fixed(1)}) scale({@mirror.to_fixed(0)} 1)"
}

pub fn Figure.tilted(self, tilt: Tilt) -> Figure {
  pivot = Point.at(tilt.pivot)
  shift = Point(F64(tilt.slide), F64(-tilt.lift)) / F64(whole)
  origin = pivot + (@origin - pivot).turned(F64(tilt.degrees)) + shift
  Figure { ..self, origin, degrees: @degrees + F64(tilt.degrees) }
}

// A share of the way to another figure, turning the short way round.
pub fn Figure.toward(self, other: Figure, share: F64) -> Figure {
  turn = other.degrees - @degrees
  Figure {
    origin: @origin.toward(other.origin, share),
    degrees: @degrees + (turn - 360.0 * (turn / 360.0).round()) * share,
    mirror: @mirror,
    mid_tail: @mid_tail.toward(other.mid_tail, share),
    club: @club.toward(other.club, share),
    head: @head.toward(other.head, share),
    hind_foot: @hind_foot.toward(other.hind_foot, share),
    front_foot: @front_foot.toward(other.front_foot, share),
    center: @center.toward(other.center, share),
    squares: List.filled_by(
      @squares.size,
      i => (@squares[i].0.toward(other.squares[i].0, share), @squares[i].1),
    ),
  }
}
