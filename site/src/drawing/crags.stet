// Turns the rock's squares into weathered outlines. It only ever chips rock away, so nothing is
// drawn as rock where the animal may go.
import ./point { Point, line_through }
import ../rules/grid { Cell }
import ../rules/ground { Ground }

// These are SVG paths: all the rock, its bare faces, and those of them that face the sky.
pub data Crags { mass: Text = "", faces: Text = "", ledges: Text = "" }

// Clockwise from the top. A cell's side runs from the corner with its number to the next.
const neighbors = [(0, -1), (1, 0), (0, 1), (-1, 0)]
const corners = [Point(0.0, 0.0), Point(1.0, 0.0), Point(1.0, 1.0), Point(0.0, 1.0)]

pub fn Crags.new(ground: Ground) -> Crags {
  var crags = surroundings(F64(ground.width), F64(ground.height))
  for y in 0..=ground.height {
    for x in -1..=ground.width {
      if ground.is_rock(Cell(x, y)) { crags.add_cell(ground, Cell(x, y)) }
    }
  }

  crags
}

fn Crags.add_cell(edit self, ground: Ground, cell: Cell) {
  is_bare = neighbors.map(((across, down)) => not ground.is_rock(cell.moved(across, down)))
  var outline = List<Point>()
  for side in 0..4 {
    from = Point.at(cell) + corners[side]
    if not is_bare[side] {
      outline.push(from)
      continue
    }

    face = weathered_side(cell, side, is_bare)
    outline.extend(face)
    @faces.add(line_through(face))
    if side == 0 { @ledges.add(line_through(face)) }
  }

  @mass.add("{line_through(outline)}Z")
}

// Ledges stay nearly flat, since the animal is seen to rest on them.
fn weathered_side(cell: Cell, side: Int, is_bare: [Bool]) -> List<Point> {
  middle = Point.middle_of(cell)
  from = Point.at(cell) + corners[side]
  to = Point.at(cell) + corners[(side + 1) % 4]
  wear = if side == 0 { 0.06 } else { 0.26 }
  [
    from.toward(middle, if is_bare[(side + 3) % 4] { 0.06 } else { 0.0 }),
    from.toward(to, 0.3).toward(middle, wear * noise(cell, side)),
    from.toward(to, 0.7).toward(middle, wear * noise(cell, side + 4)),
    to.toward(middle, if is_bare[(side + 1) % 4] { 0.06 } else { 0.0 }),
  ]
}

// The land beyond the map, which fills a window of any shape.
fn surroundings(width: F64, height: F64) -> Crags {
  left = [Point(-60.0, -1.0), Point(-2.2, -1.1), Point(-1.7, -0.5), Point(-0.2, -0.4), Point {}]
  right = left.reversed().map(point => Point(width - point.x, point.y))
  basin = "H-1V{height + 1.0}H{width + 1.0}V0"
  rims = line_through(left) + line_through(right)
  far_rim = right.map(point => "L{point.svg()}").join("")
  Crags { mass: "{line_through(left)}{basin}{far_rim}V80H-60Z", faces: rims, ledges: rims }
}

// A number from 0 to 1 that looks random, but is always the same for a cell.
pub fn noise(cell: Cell, salt: Int) -> F64 {
  wave = F64(cell.x * 127 + cell.y * 311 + salt * 74).sin() * 43758.5
  wave - wave.floor()
}
