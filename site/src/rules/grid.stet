import json { Json }

// A square of the grid. x grows to the right, and y grows downward.
pub data Cell { x: Int, y: Int }
pub Cell is Json

pub fn Cell.new(x: Int, y: Int) -> Cell { Cell { x, y } }
pub fn Cell.moved(self, across: Int, down: Int) -> Cell { Cell(@x + across, @y + down) }
pub fn Cell.above(self) -> Cell { @moved(0, -1) }
pub fn Cell.below(self) -> Cell { @moved(0, 1) }

// The squares that a straight line goes through, after the first.
pub fn line_between(from: Cell, to: Cell) -> List<Cell> {
  (across, down) = (to.x - from.x, to.y - from.y)
  steps = max(across.abs(), down.abs())
  List.filled_by(
    steps,
    i => from.moved(nearest(across * (i + 1), steps), nearest(down * (i + 1), steps)),
  )
}

fn nearest(dividend: Int, divisor: Int) -> Int { (2 * dividend + divisor).floor_div(2 * divisor) }

expect line_between(Cell(3, 0), Cell(0, 1)) == [Cell(2, 0), Cell(1, 1), Cell(0, 1)]

pub table Side | sign: Int {
  left         | -1
  right        | 1
}

pub Side is Json

// Measures x toward this side.
pub fn Side.outward(self, x: Int) -> Int {
  if self == :right { x } else { -x }
}
