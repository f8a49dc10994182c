type Degrees = Int where -90 <= it <= 90
type Offset = Int where 0 <= it < 2000

test "a quarter turn carries a square from one side of the pivot to the other" {
  tipped = Tilt { pivot: Cell(5, 4), degrees: 90 }.carry(Cell(4, 3))
  expect (tipped.x, tipped.y) == (5 * whole + half, 3 * whole + half)
  skidded = Tilt { pivot: Cell(5, 4), degrees: -90, slide: -whole, lift: whole }.carry(Cell(5, 3))
  expect (skidded.x, skidded.y) == (3 * whole + half, 2 * whole + half)
}

test "a square that only touches its neighbors doesn't overlap them" {
  square = Tilt { pivot: Cell(0, 0) }.carry(Cell(2, 2))
  for x in 0..5 {
    for y in 0..5 { expect square.overlaps(Cell(x, y)) == (x == 2 and y == 2) }
  }
}

// The cells in which a fine mesh of points lands, when it's spread over a square of this size.
fn cells_sampled(square: TiltedSquare, degrees: Int, size: F64) -> Set<Cell> {
  angle = F64(degrees) * pi / 180.0
  var cells = Set<Cell>()
  for i in -20..=20 {
    for j in -20..=20 {
      (along, aside) = (size * F64(i) / 40.0, size * F64(j) / 40.0)
      x = F64(square.x) / F64(whole) + along * angle.cos() - aside * angle.sin()
      y = F64(square.y) / F64(whole) + along * angle.sin() + aside * angle.cos()
      cells.add(Cell(x.floor().to_int_clamped(-9, 9), y.floor().to_int_clamped(-9, 9)))
    }
  }

  cells
}

test "overlapping means sharing points" (degrees: Degrees, slide: Offset, lift: Offset) {
  square = Tilt { pivot: Cell(0, 0), degrees, slide, lift }.carry(Cell(0, 0))
  for cell in cells_sampled(square, degrees, 0.995) { expect square.overlaps(cell) }
  near = cells_sampled(square, degrees, 1.1)
  for x in -4..=4 {
    for y in -4..=4 {
      expect near.has(Cell(x, y)) or not square.overlaps(Cell(x, y))
    }
  }
}

type Reach = Int where -9 <= it <= 9

test "a tilt puts a square where a true turn would, to a hundredth of its side" (
  x: Reach,
  y: Reach,
  slide: Offset,
  lift: Offset,
) {
  for degrees in -90..=90 {
    square = Tilt { pivot: Cell(20, 10), degrees, slide, lift }.carry(Cell(20 + x, 10 + y))
    (across, down) = (F64(x) + 0.5, F64(y) + 0.5)
    radius = across.hypot(down)
    bearing = down.atan2(across) + F64(degrees) * pi / 180.0
    expect (F64(square.x - slide) / 2000.0 - 20.0 - radius * bearing.cos()).abs() < 0.01
    expect (F64(square.y + lift) / 2000.0 - 10.0 - radius * bearing.sin()).abs() < 0.01
  }
}
