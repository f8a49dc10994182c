test "a map has walls and a floor beyond it, but no roof" {
  ground = Ground("..o\n.##")
  expect ground.is_rock(Cell(1, 1)) and not ground.is_solid(Cell(0, 1))
  expect ground.is_solid(Cell(2, 0)) and not ground.is_rock(Cell(2, 0))
  expect [Cell(-1, 0), Cell(3, -9), Cell(0, 2)].all(cell => ground.is_rock(cell))
  expect not ground.is_solid(Cell(1, -1))
}
