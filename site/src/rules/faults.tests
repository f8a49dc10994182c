import ../gullies
import ./drafting { copy_of, painted }

fn fault_in(layout: Layout) -> (Problem, List<Cell>)? {
  _ = course_of(layout) catch fault { return (fault.problem, fault.squares) }
  none
}

test "a copy of any of the twelve has no fault, and starts just as that does" {
  number = each(1..=12)
  expect course_of(copy_of(number)) == gullies.all[number - 1].course
}

test "the first fault is given, with its squares" {
  brink = copy_of(1)
  expect fault_in(painted(brink, 6, 3, :rock)) == some((:no_room, [Cell(6, 3)]))
  expect fault_in(painted(brink, 6, 3, :boulder)) == some((:no_room, [Cell(6, 3)]))

  hanging = painted(brink, 13, 5, :boulder)
  expect fault_in(hanging) == some((:hanging_boulder, [Cell(13, 5)]))
  expect fault_in(painted(hanging, 6, 3, :rock))?.0 == :no_room
  expect fault_in(painted(hanging, 6, 5, :air))?.0 == :hanging_boulder

  astray = Layout { ..brink, ferns: Cell(16, 9) }
  expect fault_in(astray) == some((:stray_ferns, [Cell(16, 9)]))
  expect fault_in(painted(astray, 6, 5, :air))?.0 == :overbalanced
}

test "what's past the edge is marked, or all of an animal that would fall" {
  (_, beyond) = fault_in(painted(copy_of(1), 6, 5, :air)) else panic("it has no fault")
  expect beyond.size == 10 and beyond.all(cell => cell.x >= 6)
  expect fault_in(Layout { ..copy_of(1), middle: Cell(5, 2) }).map(it => (it.0, it.1.size))
    == some((:falls, 19))
}

test "the sky is outside the map, as the walls are" {
  blank = Layout.blank(20, 12)
  expect fault_in(Layout { ..blank, middle: Cell(5, 1) })
    == some((:no_room, [Cell(7, -1), Cell(4, -1)]))
  expect fault_in(Layout { ..blank, middle: Cell(2, 10) }) == some((:no_room, [Cell(-1, 10)]))
}

test "a boulder can lie on another or on the floor, but not on the animal" {
  blank = Layout.blank(20, 12)
  expect fault_in(painted(painted(blank, 14, 11, :boulder), 14, 10, :boulder)) is none
  expect fault_in(painted(blank, 5, 8, :boulder)) == some((:hanging_boulder, [Cell(5, 8)]))
}

test "the ferns can't be in rock, a boulder or the animal, or on top of a boulder" {
  ferns = each(Cell(3, 9), Cell(8, 9), Cell(4, 5), Cell(8, 8))
  expect fault_in(Layout { ..copy_of(3), ferns }) == some((:stray_ferns, [ferns]))
}
