test "a boulder rolls off a ledge, and on to the wall" {
  run = knock(Ground("o...\n##.."), 0, :right)
  expect run?.path == [Cell(0, 0), Cell(1, 0), Cell(2, 0), Cell(2, 1), Cell(3, 1)]
}

test "a boulder plugs the first hole that it comes to, and the next one rolls over it" {
  expect knock(Ground("....o\n##.##"), 0, :left).map(run => run.end()) == Cell(2, 1)
  expect knock(Ground("....o\n##o##"), 0, :left).map(run => run.end()) == Cell(0, 0)
}

test "a boulder that's wedged or weighed down isn't loose" {
  expect knock(Ground(".o#"), 0, :right) is none
  expect knock(Ground(".oo."), 0, :right) is none
  expect knock(Ground(".o.\n.o."), 1, :right) is none
}
