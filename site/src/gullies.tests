// These try every wriggle from every position that a player can reach. They look at what would be
// drawn, with geometry of their own.
import math { pi }
import ./drawing/figure { Figure }
import ./drawing/film { Film, Shot }
import ./drawing/point { Point }
import ./rules/balance { passed_edge }
import ./rules/ferns { is_home }
import ./rules/grid { Cell, Side }
import ./rules/gully { Flaw }
import ./rules/pose { all_moves }
import ./rules/search { Position, Search }
import ./rules/staging { to_back, to_belly }
import ./rules/tilt { Tilt }
import ./rules/wriggle { Outcome, Rest, wriggle }
import ./words

expect all.map(gully => gully.par()) == [3, 4, 4, 5, 6, 6, 8, 9, 9, 10, 12, 15]

// Scores are saved by name, so two gullies with one name would share theirs.
expect Set.of(all.map(gully => gully.name)).size == all.size

test "a gully can't be made with a solution that goes on after it's home" {
  brink = plans[0]
  expect Gully(Plan { ..brink, solution: "t- t- t-" }).par() == 3
  solution = each("t- t- t- n-", "t- t- t- t+ t-")
  expect Gully(Plan { ..brink, solution }) fails Flaw.unsolved
}

test "no gully can be solved in fewer wriggles than its solution takes" {
  gully = all[each(0..all.size)]
  :route(shortest) = Search(gully.start.scene, gully.ferns).finish() else panic("there's no route")
  expect shortest.size == gully.par()
}

test "every wriggle ends in a rest that looks right" {
  set_time_limit(120s)
  gully = all[each(0..all.size)]
  try_every_wriggle(gully, (_, outcome) => {
    ground = outcome.rest.scene.ground
    expect Set.of(ground.boulders).size == gully.start.scene.ground.boulders.size
    expect ground.boulders.all(cell => not ground.is_rock(cell) and ground.is_solid(cell.below()))
    expect outcome.rest.scene.animal.squares.all(square => square.cell.y >= 0)
    if outcome.rest.lean is some(tip) {
      figure = Shot(outcome.rest).figure
      beyond = figure.locate(figure.center).x - F64(tip.edge.corner.x)
      expect beyond * F64(tip.edge.side.sign) > 0.0
      expect not is_home(outcome.rest.scene, gully.ferns)
    }
  })
}

test "it's said to lean just when it's drawn at an angle" {
  set_time_limit(120s)
  try_every_wriggle(all[each(0..all.size)], (_, outcome) => {
    said = outcome.rest.lean.map(lean => words.describe_lean(lean)) else ""
    is_level = Shot(outcome.rest).figure.degrees == Figure(outcome.rest.scene.animal).degrees
    expect said.contains("leans") == not is_level
  })
}

test "what's marked is what the animal, as it's drawn, would run into with one more degree" {
  set_time_limit(120s)
  try_every_wriggle(all[each(0..all.size)], (_, outcome) => {
    (marked, ground) = (outcome.rest.obstacles(), outcome.rest.scene.ground)
    expect marked.is_empty() == (outcome.rest.lean is none)
    tip = outcome.rest.lean else return
    drawn = tip.tilt_after(tip.frames.size)
    further = Tilt { ..drawn, degrees: drawn.degrees + tip.edge.side.sign }
    figure = Figure(tip.scene.animal).tilted(further)
    for cell in marked {
      expect ground.is_solid(cell) and depth_in(cell, figure) > -hairline
    }

    for x in tip.edge.corner.x - 10..tip.edge.corner.x + 10 {
      for y in tip.edge.corner.y - 10..tip.edge.corner.y + 10 {
        cell = Cell(x, y)
        if ground.is_solid(cell) and not marked.has(cell) {
          expect depth_in(cell, figure) < hairline
        }
      }
    }
  })
}

fn depth_in(cell: Cell, figure: Figure) -> F64 {
  axis = Point(1.0, 0.0).turned(figure.degrees)
  depths =
    figure.squares.map(((own, _)) => overlap(axis, Point.middle_of(cell) - figure.locate(own)))
  depths.max() else panic("it has no squares")
}

test "between the rules' frames, nothing passes through anything else, and nothing jumps" {
  set_time_limit(300s)
  try_every_wriggle(all[each(0..all.size)], (before, outcome) => {
    film = Film(before, outcome)
    var last = Shot(before)
    var time = 0.0
    while not film.is_over(time) {
      time += 7.0
      shot = film.shot(time)
      expect depth_in_rock(shot) < hairline
      expect depth_in_boulders(shot) < hairline
      expect are_squares_apart(shot.figure) and are_parts_on_their_squares(shot.figure)
      expect are_boulders_clear(shot)
      expect is_level_or_overbalanced(shot)
      expect distance(shot.figure.center, weighted_mean(shot.figure)) < rounding
      expect distance(shot.figure.origin, last.figure.origin) < 0.3
      expect shot.boulders.size == last.boulders.size
      for i, boulder in shot.boulders { expect distance(boulder, last.boulders[i]) < 0.18 }
      last = shot
    }

    end = Shot(outcome.rest)
    expect distance(club_of(last.figure), club_of(end.figure)) < 0.001
    expect film.shot(time).boulders == end.boulders
  })
}

test "a roll in Stepping Stone gets past the corner of a ledge without cutting into it" {
  var rest = all[6].start
  for move in [to_back(:tail), to_belly(:neck), to_belly(:neck), to_back(:neck)] {
    rest = wriggle(rest.scene, move).rest
  }

  film = Film(rest, wriggle(rest.scene, to_back(:front_leg)))
  var time = 0.0
  while not film.is_over(time) {
    expect depth_in_rock(film.shot(time)) < hairline
    time += 1.0
  }
}

fn try_every_wriggle(gully: Gully, look: fn(Rest, Outcome)) {
  var seen = Set.of([Position(gully.start.scene)])
  var waiting: List<Rest> = [gully.start]
  while waiting.pop() is some(rest) {
    if is_home(rest.scene, gully.ferns) { continue }
    for move in all_moves {
      outcome = wriggle(rest.scene, move) catch _ { continue }
      look(rest, outcome)
      if seen.add(Position(outcome.rest.scene)) { waiting.push(outcome.rest) }
    }
  }
}

// The rules round their sines to a thousandth, and the page doesn't.
const hairline = 0.005

// How far the animal's squares reach into rock, at the deepest.
fn depth_in_rock(shot: Shot) -> F64 {
  axis = Point(1.0, 0.0).turned(shot.figure.degrees)
  var deepest = 0.0
  for (own, _) in shot.figure.squares {
    middle = shot.figure.locate(own)
    (first, last) = (cell_under(middle - Point(0.75, 0.75)), cell_under(middle + Point(0.75, 0.75)))
    for x in first.x..=last.x {
      for y in first.y..=last.y {
        if shot.scene.ground.is_rock(Cell(x, y)) {
          deepest = max(deepest, overlap(axis, Point.middle_of(Cell(x, y)) - middle))
        }
      }
    }
  }

  deepest
}

// A boulder counts as a whole square, as it does in the rules.
fn depth_in_boulders(shot: Shot) -> F64 {
  axis = Point(1.0, 0.0).turned(shot.figure.degrees)
  var deepest = 0.0
  for boulder in shot.boulders {
    for (own, _) in shot.figure.squares {
      deepest = max(deepest, overlap(axis, boulder - shot.figure.locate(own)))
    }
  }

  deepest
}

// How far a level square would have to move to get clear of one whose side points along `axis`.
// `gap` leads from the one's middle to the other's.
fn overlap(axis: Point, gap: Point) -> F64 {
  (along, aside) = (gap.x * axis.x + gap.y * axis.y, gap.y * axis.x - gap.x * axis.y)
  reach = (1.0 + axis.x.abs() + axis.y.abs()) / 2.0
  reach - max(max(gap.x.abs(), gap.y.abs()), max(along.abs(), aside.abs()))
}

const rounding = 1e-9

// The squares all turn together, so on the animal's own grid they're level, and this is exact.
fn are_squares_apart(figure: Figure) -> Bool {
  for later, (middle, _) in figure.squares {
    for (other, _) in figure.squares[..later] {
      gap = middle - other
      if max(gap.x.abs(), gap.y.abs()) < 1.0 - rounding { return false }
    }
  }

  true
}

fn are_parts_on_their_squares(figure: Figure) -> Bool {
  figure.squares[14..].map(square => square.0)
    == [figure.mid_tail, figure.club, figure.head, figure.hind_foot, figure.front_foot]
}

// Points of a boulder, which is drawn a little smaller than its square.
const rim = [-0.45, 0.0, 0.45]

fn are_boulders_clear(shot: Shot) -> Bool {
  for later, middle in shot.boulders {
    if shot.boulders[..later].any(other => distance(middle, other) < 0.96) { return false }
    if rim.any(x => rim.any(y => shot.scene.ground.is_rock(cell_under(middle + Point(x, y))))) {
      return false
    }
  }

  true
}

// The gauge and the supports are drawn from the shot's scene. So whenever the animal is seen at an
// angle, they show its center past an edge, on the side that it's turning to.
fn is_level_or_overbalanced(shot: Shot) -> Bool {
  turn = (shot.figure.degrees - 90.0 * F64(shot.scene.animal.placement.turns)) * pi / 180.0
  if turn.sin().abs() < rounding { return turn.cos() > 0.0 }
  passed_edge(shot.scene)?.side == if turn.sin() > 0.0 { Side.right } else { Side.left }
}

fn weighted_mean(figure: Figure) -> Point {
  var moment = Point {}
  for (middle, weight) in figure.squares { moment += middle * F64(weight) }
  moment / 28.0
}

fn club_of(figure: Figure) -> Point { figure.locate(figure.club) }

fn cell_under(point: Point) -> Cell {
  Cell(point.x.floor().to_int_clamped(-9, 99), point.y.floor().to_int_clamped(-9, 99))
}

fn distance(a: Point, b: Point) -> F64 { (a.x - b.x).hypot(a.y - b.y) }
