// Whether the animal's center of weight lies over its supports. Nothing here is rounded.
import ./animal { Animal, Square }
import ./grid { Cell, Side }
import ./scene { Scene }

// The point (x / divisor, y / divisor), on a grid where a cell's top left corner has its x and y.
pub data Center { x: Int, y: Int, divisor: Int }

// The middle of a cell is at a half, so everything is doubled.
pub fn center_of_weight(animal: Animal) -> Center {
  Center {
    x: animal.squares.sum(square => square.weight * (2 * square.cell.x + 1)),
    y: animal.squares.sum(square => square.weight * (2 * square.cell.y + 1)),
    divisor: 2 * animal.squares.sum(square => square.weight),
  }
}

// The top outer corner of the outermost support on one side.
pub data Edge { corner: Cell, side: Side }

// Of two supports in one column, it takes the higher.
pub fn outermost_edge(scene: Scene, side: Side) -> Edge? {
  claim (result is none) == every square in scene.animal.squares { not is_held_up(scene, square) }
  claim if result is some(edge) { edge.side == side and is_outermost(scene, edge) }
  claim if result is some(edge) {
    every square in scene.animal.squares {
      if is_held_up(scene, square) and overhang(square, edge) == 0 {
        edge.corner.y <= square.cell.y + 1
      }
    }
  }

  support = try scene.supports().max_by(cell => (side.outward(cell.x), -cell.y))
  Edge { corner: if side == :right { support.moved(1, 0) } else { support }, side }
}

// How far the center of weight is inside the edge on one side, times its divisor.
pub fn leeway(scene: Scene, side: Side) -> Int? {
  claim is_overbalanced(scene, side) == (result is some(inside) and inside < 0)
  claim (result is none) == scene.supports().is_empty()

  edge = try outermost_edge(scene, side)
  center = center_of_weight(scene.animal)
  side.outward(edge.corner.x * center.divisor - center.x)
}

// The edge that the center of weight has passed, if any. One that's right on an edge hasn't.
pub fn passed_edge(scene: Scene) -> Edge? {
  claim if result is some(edge) {
    is_overbalanced(scene, edge.side) and is_outermost(scene, edge)
  }

  claim if result is none {
    every side: Side { not is_overbalanced(scene, side) }
  }

  for side in [Side.left, Side.right] {
    if (try leeway(scene, side)) < 0 { return outermost_edge(scene, side) }
  }

  none
}

// The rule as the brief gives it: something holds the animal up, and its center of weight lies to
// one side of everything that does.
pub spec fn is_overbalanced(scene: Scene, side: Side) -> Bool {
  squares = scene.animal.squares
  (any square in squares { is_held_up(scene, square) }) and every square in squares {
    if is_held_up(scene, square) { is_center_beyond(squares, square.cell.x, side) }
  }
}

// The edge is a bottom corner of some square that's held up, and none reaches past it.
pub spec fn is_outermost(scene: Scene, edge: Edge) -> Bool {
  squares = scene.animal.squares
  (any square in squares { is_held_up(scene, square) and ends_at(square, edge) })
    and every square in squares {
      if is_held_up(scene, square) { overhang(square, edge) <= 0 }
    }
}

spec fn ends_at(square: Square, edge: Edge) -> Bool {
  overhang(square, edge) == 0 and square.cell.y + 1 == edge.corner.y
}

spec fn overhang(square: Square, edge: Edge) -> Int {
  if edge.side == :right {
    square.cell.x + 1 - edge.corner.x
  } else {
    edge.corner.x - square.cell.x
  }
}

spec fn is_held_up(scene: Scene, square: Square) -> Bool {
  scene.ground.is_solid(square.cell.below())
}

// Compares the weighted mean of the squares' middles with a column's side, without dividing.
spec fn is_center_beyond(squares: [Square], column: Int, side: Side) -> Bool {
  weight = squares.sum(square => square.weight)
  twice_moment = squares.sum(square => square.weight * (2 * square.cell.x + 1))
  match side {
    :left => twice_moment < 2 * weight * column
    :right => twice_moment > 2 * weight * (column + 1)
  }
}
