// Finds whether two things in a film ever overlap. It solves for when they would, since looking at
// some moments could miss one that cuts a corner.
import ./point { Point }

// Squares that overlap by less than this only touch. The rules' rounding can leave about as much.
const graze = 0.004

// Squares, all at one angle, that move steadily by `shift` between two times.
pub data Glide {
  start: F64,
  end: F64,
  middles: List<Point>,
  degrees: F64 = 0.0,
  shift: Point = Point {},
}

fn Glide.shift_at(self, time: F64) -> Point { @shift * ((time - @start) / (@end - @start)) }

pub fn Glide.meets(self, other: Glide) -> Bool {
  (start, end) = (max(@start, other.start), min(@end, other.end))
  if start >= end { return false }
  (first, last) = (other.shift_at(start) - @shift_at(start), other.shift_at(end) - @shift_at(end))
  axes = [@degrees, @degrees + 90.0, other.degrees, other.degrees + 90.0].map(
    degrees => Point(1.0, 0.0).turned(degrees)
  )

  turn = Point(1.0, 0.0).turned(other.degrees - @degrees)
  reach = (1.0 + turn.x.abs() + turn.y.abs()) / 2.0 - graze
  @middles.any(
    own => other.middles.any(it => comes_within(reach, axes, it - own + first, it - own + last))
  )
}

// Whether a gap that changes steadily is ever under `reach` along all the axes at once.
fn comes_within(reach: F64, axes: [Point], first: Point, last: Point) -> Bool {
  var earliest = 0.0, latest = 1.0
  for axis in axes {
    (from, to) = (first.x * axis.x + first.y * axis.y, last.x * axis.x + last.y * axis.y)
    if min(from, to) >= reach or max(from, to) <= -reach { return false }
    if from == to { continue }
    (one, other) = ((-reach - from) / (to - from), (reach - from) / (to - from))
    earliest = max(earliest, min(one, other))
    latest = min(latest, max(one, other))
  }

  earliest < latest
}
