// The geometry of an animal that's partway through a tip. It's all in whole numbers, so a tumble
// comes out the same in every browser.
import math { pi }
import ./animal { Animal }
import ./grid { Cell }
import ./ground { Ground }

// Lengths here are in fine units. This many make half the side of a square.
pub const half = 1000
pub const whole = 2 * half

const sines = List.filled_by(
  91,
  degrees => ((F64(degrees) * pi / 180.0).sin() * F64(half)).round().to_int_clamped(0, half),
)

// A turn of up to 90 degrees either way about a corner of the grid, and then a slide to the right
// and a lift.
pub data Tilt { pivot: Cell, degrees: Int = 0, slide: Int = 0, lift: Int = 0 }

// A square whose middle is at (x, y). From there, (cos, sin) leads to the middle of one side.
pub data TiltedSquare { x: Int, y: Int, cos: Int, sin: Int }

pub fn Tilt.carry(self, cell: Cell) -> TiltedSquare {
  cos = sines[90 - @degrees.abs()]
  sin = if @degrees < 0 { -sines[-@degrees] } else { sines[@degrees] }
  across = 2 * (cell.x - @pivot.x) + 1
  down = 2 * (cell.y - @pivot.y) + 1
  TiltedSquare {
    x: whole * @pivot.x + across * cos - down * sin + @slide,
    y: whole * @pivot.y + across * sin + down * cos - @lift,
    cos,
    sin,
  }
}

// Two squares overlap unless they're apart along a side of one of them. Touching doesn't count.
fn TiltedSquare.overlaps(self, cell: Cell) -> Bool {
  claim result == is_overlap(self, cell)

  across = whole * cell.x + half - @x
  down = whole * cell.y + half - @y
  spread = @cos.abs() + @sin.abs()
  if max(across.abs(), down.abs()) >= half + spread { return false }
  reach = @cos * @cos + @sin * @sin + half * spread
  (across * @cos + down * @sin).abs() < reach and (down * @cos - across * @sin).abs() < reach
}

fn TiltedSquare.is_clear_of(self, ground: Ground) -> Bool {
  claim result == overlaps_nothing(self, ground)

  spread = @cos.abs() + @sin.abs()
  for x in (@x - spread).floor_div(whole)..=(@x + spread).floor_div(whole) {
    invariant every cell: Cell {
      if cell.x < x { not is_clash(self, cell, ground) }
    }

    for y in (@y - spread).floor_div(whole)..=(@y + spread).floor_div(whole) {
      invariant every cell: Cell {
        if cell.x == x and cell.y < y { not is_clash(self, cell, ground) }
      }

      if ground.is_solid(Cell(x, y)) and @overlaps(Cell(x, y)) { return false }
    }
  }

  true
}

pub fn Tilt.strikes(self, animal: Animal, cell: Cell) -> Bool {
  animal.squares.any(square => @carry(square.cell).overlaps(cell))
}

pub fn Tilt.fits(self, animal: Animal, ground: Ground) -> Bool {
  claim result == is_clear(self, animal, ground)

  animal.squares.all(square => @carry(square.cell).is_clear_of(ground))
}

// The rock and the boulders that the tilted animal overlaps.
pub fn Tilt.obstacles(self, animal: Animal, ground: Ground) -> Set<Cell> {
  claim every cell: Cell { result.has(cell) == runs_into(self, animal, ground, cell) }

  Set.of(animal.squares.flat_map(square => @carry(square.cell).obstacles(ground)))
}

fn TiltedSquare.obstacles(self, ground: Ground) -> List<Cell> {
  claim every cell: Cell { result.has(cell) == is_clash(self, cell, ground) }

  var cells = List<Cell>()
  spread = @cos.abs() + @sin.abs()
  for x in (@x - spread).floor_div(whole)..=(@x + spread).floor_div(whole) {
    for y in (@y - spread).floor_div(whole)..=(@y + spread).floor_div(whole) {
      invariant every cell: Cell {
        is_passed = cell.x < x or (cell.x == x and cell.y < y)
        cells.has(cell) == (is_passed and is_clash(self, cell, ground))
      }

      if ground.is_solid(Cell(x, y)) and @overlaps(Cell(x, y)) { cells.push(Cell(x, y)) }
    }
  }

  cells
}

// The cell is rock or a boulder, and one of the tilted animal's squares overlaps it.
pub spec fn runs_into(tilt: Tilt, animal: Animal, ground: Ground, cell: Cell) -> Bool {
  any square in animal.squares { is_clash(tilt.carry(square.cell), cell, ground) }
}

// None of the tilted animal's squares overlaps rock or a boulder, anywhere on the grid.
pub spec fn is_clear(tilt: Tilt, animal: Animal, ground: Ground) -> Bool {
  every square in animal.squares { overlaps_nothing(tilt.carry(square.cell), ground) }
}

spec fn overlaps_nothing(square: TiltedSquare, ground: Ground) -> Bool {
  every cell: Cell { not is_clash(square, cell, ground) }
}

spec fn is_clash(square: TiltedSquare, cell: Cell, ground: Ground) -> Bool {
  is_overlap(square, cell) and ground.is_solid(cell)
}

// The squares' shadows overlap on each of the four axes that could separate them.
spec fn is_overlap(square: TiltedSquare, cell: Cell) -> Bool {
  (cos, sin) = (square.cos, square.sin)
  across = whole * cell.x + half - square.x
  down = whole * cell.y + half - square.y
  grid_reach = half + cos.abs() + sin.abs()
  tilted_reach = cos * cos + sin * sin + half * cos.abs() + half * sin.abs()
  -grid_reach < across < grid_reach
    and -grid_reach < down < grid_reach
    and -tilted_reach < across * cos + down * sin < tilted_reach
    and -tilted_reach < down * cos - across * sin < tilted_reach
}
