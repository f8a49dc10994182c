fn square(x: F64, y: F64, across: F64 = 0.0, down: F64 = 0.0) -> Glide {
  Glide { start: 0.0, end: 10.0, middles: [Point(x, y)], shift: Point(across, down) }
}

test "squares that slide along each other, or keep a square apart, don't meet" {
  expect not square(0.0, 0.0).meets(square(-3.0, 1.0, across: 6.0))
  expect not square(0.0, 0.0, across: 5.0).meets(square(1.0, 0.0, across: 5.0))
}

test "squares meet however briefly they overlap, but only while both are there" {
  passing = square(-300.0, 0.99, across: 600.0)
  expect square(0.0, 0.0).meets(passing) and passing.meets(square(0.0, 0.0))
  expect not Glide { ..square(0.0, 0.0), start: 6.0 }.meets(passing)
  expect not Glide { ..square(0.0, 0.0), end: 4.0 }.meets(passing)

  // One follows the other over the edge of a step.
  expect square(0.0, 0.0, down: 1.0).meets(square(-1.0, 0.0, across: 1.0))
}

test "a tilted square reaches further at its corners, and less far at its sides" {
  diamond = Glide { ..square(0.0, 0.0), degrees: 45.0 }
  expect diamond.meets(square(1.2, 0.0)) and not diamond.meets(square(1.21, 0.0))
  expect diamond.meets(square(0.85, 0.85)) and not diamond.meets(square(0.86, 0.86))
}
