import math { pi }
import ../rules/grid { Cell }

// A place in a picture, measured in squares.
pub data Point { x: F64 = 0.0, y: F64 = 0.0 }
pub Point is vector

pub fn Point.new(x: F64, y: F64) -> Point { Point { x, y } }
pub fn Point.at(cell: Cell) -> Point { Point(F64(cell.x), F64(cell.y)) }
pub fn Point.middle_of(cell: Cell) -> Point { Point.at(cell) + Point(0.5, 0.5) }

pub fn Point.toward(self, other: Point, share: F64) -> Point { self + (other - self) * share }
pub fn Point.degrees(self) -> F64 { @y.atan2(@x) * 180.0 / pi }

pub fn Point.turned(self, degrees: F64) -> Point {
  angle = degrees * pi / 180.0
  Point(@x * angle.cos() - @y * angle.sin(), @x * angle.sin() + @y * angle.cos())
}

// As it's written in a path or a transform.
pub fn Point.svg(self) -> Text { "{@x.to_fixed(3)} {@y.to_fixed(3)}" }

pub fn line_through(points: [Point]) -> Text { "M" + points.map(point => point.svg()).join("L") }

// Cuts each corner off a line, and keeps its ends.
pub fn rounded(points: [Point]) -> List<Point> {
  var cut: List<Point> = [points[0]]
  for i in 1..points.size {
    cut.push(points[i - 1].toward(points[i], 0.25))
    cut.push(points[i - 1].toward(points[i], 0.75))
  }

  cut + [points[points.size - 1]]
}
