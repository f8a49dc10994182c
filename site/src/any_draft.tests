// These scribble on copies of the twelve, as a player or a forged link might. That makes caves,
// spikes and piles of boulders, which the twelve don't have.
import ./drawing/filming { expect_sound_film }
import ./gullies
import ./rules/balance { center_of_weight }
import ./rules/design { Design, read_link }
import ./rules/drafting { copy_of, verdict_on }
import ./rules/faults { Problem, course_of }
import ./rules/ferns { solves }
import ./rules/grid { Cell }
import ./rules/gully { Gully }
import ./rules/layout { Layout, Terrain }
import ./rules/pose { Move }
import ./rules/staging { expect_sound_boulders }
import ./rules/wriggle { wriggle }

type Number = Int where 1 <= it <= 12
type Dabs = List<(u8, u8, Terrain)> where it.size <= 12
type Moves = List<Move> where 10 <= it.size <= 30

// If `settles`, a boulder drops until it's held up, so that more of the drafts are sound.
fn scribble(number: Number, dabs: Dabs, settles: Bool) -> Layout {
  var layout = copy_of(number)
  for (x, y, terrain) in dabs {
    var cell = Cell(Int(x) % layout.width(), Int(y) % layout.height())
    while settles and terrain == :boulder and mark_at(layout, cell.below()) == '.' {
      cell = cell.below()
    }

    layout = layout.painted(cell, terrain) else continue
  }

  layout
}

fn mark_at(layout: Layout, cell: Cell) -> u8 {
  if layout.has(cell) { layout.rows[cell.y][cell.x] } else { '#' }
}

// Follows the README's list of verdicts, straight from the map.
fn plain_problem(layout: Layout) -> Problem? {
  body = layout.animal().squares.map(square => square.cell)
  if body.any(cell => mark_at(layout, cell) != '.') { return Problem.no_room }
  for y, row in layout.rows {
    for x, mark in row.bytes {
      if mark == 'o' and mark_at(layout, Cell(x, y + 1)) == '.' { return Problem.hanging_boulder }
    }
  }

  held = body.filter(cell => mark_at(layout, cell.below()) != '.').map(cell => cell.x).sorted()
  if held.is_empty() { return Problem.falls }
  center = center_of_weight(layout.animal())
  if not (held[0] * center.divisor <= center.x <= (held[held.size - 1] + 1) * center.divisor) {
    return Problem.overbalanced
  }

  is_empty = mark_at(layout, layout.ferns) == '.' and not body.has(layout.ferns)
  if is_empty and mark_at(layout, layout.ferns.below()) == '#' { none } else { Problem.stray_ferns }
}

type Nudge = Int where -1 <= it <= 1

test "any draft gets the fault that the README gives it" (
  number: Number,
  dabs: Dabs,
  settles: Bool,
  nudges: [Nudge; 4],
) {
  drawn = scribble(number, dabs, settles)
  middle = drawn.middle.moved(nudges[0], min(nudges[1], 0))
  layout = Layout { ..drawn, middle, ferns: drawn.nearest(drawn.ferns.moved(nudges[2], nudges[3])) }
  _ = course_of(layout) catch fault {
    expect plain_problem(layout) == fault.problem and not fault.squares.is_empty()
    return
  }

  expect plain_problem(layout) is none
}

test "any sound draft can be played, filmed, checked and sent" (
  number: Number,
  dabs: Dabs,
  moves: Moves,
) {
  set_time_limit(120s)
  layout = scribble(number, dabs, true)
  course = course_of(layout) catch _ { return }
  expect Layout.of(course) == layout
  expect read_link(Design { name: "Any", layout }.to_link())?.layout == layout
  if verdict_on(layout, limit: 100) is :par(solved) {
    expect solves(course.start.scene, layout.ferns, Gully.made("Any", solved).solution)
  }

  var rest = course.start
  for move in gullies.all[number - 1].solution + moves {
    outcome = wriggle(rest.scene, move) catch _ { continue }
    expect_sound_film(rest, outcome)
    rest = outcome.rest
    expect_sound_boulders(rest.scene.ground, course.start.scene.ground)
  }
}
