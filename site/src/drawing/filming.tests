// Looks at what a film would draw, with geometry of its own, for the other tests.
import math { pi }
import ./figure { Figure }
import ./film { Film, Shot }
import ./point { Point }
import ../rules/balance { passed_edge }
import ../rules/grid { Cell, Side }
import ../rules/wriggle { Outcome, Rest }

// Nothing passes through anything else, and nothing jumps. `stride` is how far the animal may go
// between two looks, which can take in a whole frame of the rules and the drop after it.
pub fn expect_sound_film(before: Rest, outcome: Outcome, stride: F64 = 0.5) {
  film = Film(before, outcome)
  var last = Shot(before)
  var time = 0.0
  while not film.is_over(time) {
    time += 7.0
    shot = film.shot(time)
    expect depth_in_rock(shot) < hairline
    expect depth_in_boulders(shot) < hairline
    expect are_squares_apart(shot.figure) and are_parts_on_their_squares(shot.figure)
    expect depth_of_boulders(shot) < hairline
    expect is_level_or_overbalanced(shot)
    expect distance(shot.figure.center, weighted_mean(shot.figure)) < rounding
    expect distance(shot.figure.origin, last.figure.origin) < stride
    expect shot.boulders.size == last.boulders.size
    for i, boulder in shot.boulders { expect distance(boulder, last.boulders[i]) < 0.18 }
    last = shot
  }

  end = Shot(outcome.rest)
  expect distance(club_of(last.figure), club_of(end.figure)) < 0.001
  expect film.shot(time).boulders == end.boulders
}

// The rules round their sines to a thousandth, and the page doesn't.
pub const hairline = 0.005

// How far the animal's squares reach into rock, at the deepest.
pub fn depth_in_rock(shot: Shot) -> F64 {
  axis = Point(1.0, 0.0).turned(shot.figure.degrees)
  var deepest = 0.0
  for (own, _) in shot.figure.squares {
    middle = shot.figure.locate(own)
    (first, last) = (cell_under(middle - Point(0.75, 0.75)), cell_under(middle + Point(0.75, 0.75)))
    for x in first.x..=last.x {
      for y in first.y..=last.y {
        if shot.scene.ground.is_rock(Cell(x, y)) {
          deepest = max(deepest, overlap(axis, Point.middle_of(Cell(x, y)) - middle))
        }
      }
    }
  }

  deepest
}

// A boulder counts as a whole square, as it does in the rules.
pub fn depth_in_boulders(shot: Shot) -> F64 {
  axis = Point(1.0, 0.0).turned(shot.figure.degrees)
  var deepest = 0.0
  for boulder in shot.boulders {
    for (own, _) in shot.figure.squares {
      deepest = max(deepest, overlap(axis, boulder - shot.figure.locate(own)))
    }
  }

  deepest
}

// How far a level square would have to move to get clear of one whose side points along `axis`.
// `gap` leads from the one's middle to the other's.
pub fn overlap(axis: Point, gap: Point) -> F64 {
  (along, aside) = (gap.x * axis.x + gap.y * axis.y, gap.y * axis.x - gap.x * axis.y)
  reach = (1.0 + axis.x.abs() + axis.y.abs()) / 2.0
  reach - max(max(gap.x.abs(), gap.y.abs()), max(along.abs(), aside.abs()))
}

const rounding = 1e-9

// The squares all turn together, so on the animal's own grid they're level, and this is exact.
fn are_squares_apart(figure: Figure) -> Bool {
  for later, (middle, _) in figure.squares {
    for (other, _) in figure.squares[..later] {
      gap = middle - other
      if max(gap.x.abs(), gap.y.abs()) < 1.0 - rounding { return false }
    }
  }

  true
}

fn are_parts_on_their_squares(figure: Figure) -> Bool {
  figure.squares[14..].map(square => square.0)
    == [figure.mid_tail, figure.club, figure.head, figure.hind_foot, figure.front_foot]
}

// How far a boulder reaches into rock or another boulder, at the deepest.
pub fn depth_of_boulders(shot: Shot) -> F64 {
  var deepest = 0.0
  for later, middle in shot.boulders {
    corner = cell_under(middle - Point(0.5, 0.5))
    near = [corner, corner.moved(1, 0), corner.moved(0, 1), corner.moved(1, 1)]
    rock = near.filter(cell => shot.scene.ground.is_rock(cell)).map(cell => Point.middle_of(cell))
    for other in rock + shot.boulders[..later] {
      deepest = max(deepest, overlap(Point(1.0, 0.0), other - middle))
    }
  }

  deepest
}

// The gauge and the supports are drawn from the shot's scene. So whenever the animal is seen at an
// angle, they show its center past an edge, on the side that it's turning to.
fn is_level_or_overbalanced(shot: Shot) -> Bool {
  turn = (shot.figure.degrees - 90.0 * F64(shot.scene.animal.placement.turns)) * pi / 180.0
  if turn.sin().abs() < rounding { return turn.cos() > 0.0 }
  passed_edge(shot.scene)?.side == if turn.sin() > 0.0 { Side.right } else { Side.left }
}

fn weighted_mean(figure: Figure) -> Point {
  var moment = Point {}
  for (middle, weight) in figure.squares { moment += middle * F64(weight) }
  moment / 28.0
}

fn club_of(figure: Figure) -> Point { figure.locate(figure.club) }

fn cell_under(point: Point) -> Cell {
  Cell(point.x.floor().to_int_clamped(-9, 99), point.y.floor().to_int_clamped(-9, 99))
}

fn distance(a: Point, b: Point) -> F64 { (a.x - b.x).hypot(a.y - b.y) }
