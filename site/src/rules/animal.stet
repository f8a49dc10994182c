// The animal, as weighted squares on the gully's grid.
import ./grid { Cell, Side }
import ./pose { Move, Part, Pose }

pub const club_weight = 9
pub const head_weight = 2

// Where the claims find these among an animal's squares.
const club_index = 15
const head_index = 16
pub const hind_foot_index = 17
pub const front_foot_index = 18

pub data Square { cell: Cell, weight: Int = 1 }

// Clockwise, so it's upright at 0 and on its back at 2.
pub type QuarterTurns = Int where 0 <= it <= 3

// Where the animal's own grid lies in the gully. `facing` is where its head points when it's
// upright.
pub data Placement { origin: Cell, turns: QuarterTurns, facing: Side }

pub fn Placement.locate(self, own: Cell) -> Cell {
  claim @puts(own, result)

  across = @facing.outward(own.x)
  match @turns {
    0 => @origin.moved(across, own.y)
    1 => @origin.moved(-own.y, across)
    2 => @origin.moved(-across, -own.y)
    else => @origin.moved(own.y, -across)
  }
}

// The animal's own grid is mirrored if it faces left, and then turned clockwise about its origin.
spec fn Placement.puts(self, own: Cell, cell: Cell) -> Bool {
  (across, down) = (cell.x - @origin.x, cell.y - @origin.y)
  ahead = if @facing == :right { own.x } else { -own.x }
  match @turns {
    0 => across == ahead and down == own.y
    1 => down == ahead and across == -own.y
    2 => across == -ahead and down == -own.y
    else => down == -ahead and across == own.y
  }
}

spec fn are_apart(squares: [Square]) -> Bool {
  every later in 0..squares.size {
    every earlier in 0..later { squares[earlier].cell != squares[later].cell }
  }
}

pub type Animal {
  pub readonly placement: Placement,
  pub readonly pose: Pose,
  pub readonly squares: List<Square>,
}
  // Its body never overlaps itself.
  claim are_apart(@squares)
  claim @squares.size == 19 and not @pose.is_tangled()
  claim every square in @squares { square.weight > 0 }
  // The squares that the rules weigh are those of the pose and placement that the page draws.
  claim every i, square in @squares { @placement.puts(own_square(@pose, i).cell, square.cell) }
  // The club weighs 9, the head 2 and each of the others 1.
  claim @placement.puts(@pose.tip(:tail), @squares[club_index].cell)
  claim @placement.puts(@pose.tip(:neck), @squares[head_index].cell)
  claim every i, square in @squares {
    square.weight == if i == club_index { 9 } else if i == head_index { 2 } else { 1 }
  }

pub fn Animal.new(placement: Placement, pose: Pose) -> Animal {
  require not pose.is_tangled()
  claim result.placement == placement and result.pose == pose

  squares = own_squares(pose).map(own => Square { ..own, cell: placement.locate(own.cell) })
  Animal { placement, pose, squares }
}

fn own_squares(pose: Pose) -> List<Square> {
  claim result.size == 19
  claim are_apart(result) or pose.is_tangled()

  List.filled_by(19, index => own_square(pose, index))
}

// The trunk is first, then the roots of the tail and the neck, and then the squares that move.
fn own_square(pose: Pose, index: Int) -> Square {
  match index {
    0..=11 => Square { cell: Cell(index % 4, index / 4 - 1) }
    12 => Square { cell: Cell(-1, 0) }
    13 => Square { cell: Cell(4, 0) }
    14 => Square { cell: pose.mid_tail() }
    15 => Square { cell: pose.tip(:tail), weight: club_weight }
    16 => Square { cell: pose.tip(:neck), weight: head_weight }
    17 => Square { cell: pose.tip(:hind_leg) }
    else => Square { cell: pose.tip(:front_leg) }
  }
}

pub fn Animal.tip(self, part: Part) -> Cell { @placement.locate(@pose.tip(part)) }

pub fn Animal.moved(self, across: Int, down: Int) -> Animal {
  Animal(Placement { ..@placement, origin: @placement.origin.moved(across, down) }, @pose)
}

// Of any two squares, one is wholly above the other, or wholly to its left, both before and after.
// So they don't meet at any moment as they glide straight from the one place to the other.
pub spec fn never_cross(before: [Square], after: [Square]) -> Bool {
  before.size == after.size and every i in 0..before.size {
    every j in 0..i {
      keep_order(before[i].cell, before[j].cell, after[i].cell, after[j].cell)
    }
  }
}

spec fn keep_order(a: Cell, b: Cell, next_a: Cell, next_b: Cell) -> Bool {
  (a.x < b.x and next_a.x < next_b.x)
    or (a.x > b.x and next_a.x > next_b.x)
    or (a.y < b.y and next_a.y < next_b.y)
    or (a.y > b.y and next_a.y > next_b.y)
}

pub proof fn a_stage_crosses_nothing(before: Animal, after: Animal, move: Move) {
  require before.pose.swung(move) == after.pose
  require after.placement.turns == before.placement.turns
  require after.placement.facing == before.placement.facing
  claim never_cross(before.squares, after.squares)

  (from, to) = (before.squares, after.squares)
  prove every i in 0..19 {
    every j in 0..i {
      keep_order(from[i].cell, from[j].cell, to[i].cell, to[j].cell)
    }
  } by {
    // It's so on the animal's own grid, and placing that grid only turns and shifts it.
    spec (a, b) = (own_square(before.pose, i).cell, own_square(before.pose, j).cell)
    spec (next_a, next_b) = (own_square(after.pose, i).cell, own_square(after.pose, j).cell)
    prove keep_order(a, b, next_a, next_b)
    prove before.placement.puts(a, from[i].cell) and before.placement.puts(b, from[j].cell)

    // A shove moves the origin, but both squares go with it.
    prove after.placement.puts(next_a, to[i].cell) and after.placement.puts(next_b, to[j].cell)
  }
}
