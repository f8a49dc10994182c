import json { Json }

// A square of the grid. x grows to the right, and y grows downward.
pub data Cell { x: Int, y: Int }
pub Cell is Json

pub fn Cell.new(x: Int, y: Int) -> Cell { Cell { x, y } }
pub fn Cell.moved(self, across: Int, down: Int) -> Cell { Cell(@x + across, @y + down) }
pub fn Cell.above(self) -> Cell { @moved(0, -1) }
pub fn Cell.below(self) -> Cell { @moved(0, 1) }

pub table Side | sign: Int {
  left         | -1
  right        | 1
}

pub Side is Json

// Measures x toward this side.
pub fn Side.outward(self, x: Int) -> Int {
  if self == :right { x } else { -x }
}
