// Draws each square as its weight.
fn sketch(animal: Animal, width: Int, height: Int) -> List<Text> {
  List.filled_by(height, y => List.filled_by(width, x => mark(animal, Cell(x, y))).join(""))
}

fn mark(animal: Animal, cell: Cell) -> Text {
  square = animal.squares.first_where(it => it.cell == cell) else return "."
  "{square.weight}"
}

test "it stands with its club behind it" {
  animal = Animal(Placement { origin: Cell(3, 1), turns: 0, facing: :right }, Pose {})
  expect sketch(animal, 9, 4) == ["...1111..", "911111112", "...1111..", "...1..1.."]
}

test "on its back, its feet are in the air" {
  pose = Pose { tail: 6, front_leg: 0 }
  animal = Animal(Placement { origin: Cell(2, 2), turns: 2, facing: :left }, pose)
  expect sketch(animal, 8, 4) == ["..1.....", "9.11111.", "11111112", "..1111.."]
}

test "a quarter turn clockwise stands it on its head" {
  pose = Pose { tail: 0, neck: 4 }
  animal = Animal(Placement { origin: Cell(2, 1), turns: 1, facing: :right }, pose)
  expect sketch(animal, 5, 6) == ["..119", "1111.", ".111.", ".111.", "1111.", ".21.."]
}
