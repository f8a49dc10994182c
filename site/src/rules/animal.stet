// The animal, as weighted squares on the gully's grid.
import ./grid { Cell, Side }
import ./pose { Part, Pose }

pub const club_weight = 9
pub const head_weight = 2

pub data Square { cell: Cell, weight: Int = 1 }

// Clockwise, so it's upright at 0 and on its back at 2.
pub type QuarterTurns = Int where 0 <= it <= 3

// Where the animal's own grid lies in the gully. `facing` is where its head points when it's
// upright.
pub data Placement { origin: Cell, turns: QuarterTurns, facing: Side }

pub fn Placement.locate(self, own: Cell) -> Cell {
  across = @facing.outward(own.x)
  match @turns {
    0 => @origin.moved(across, own.y)
    1 => @origin.moved(-own.y, across)
    2 => @origin.moved(-across, -own.y)
    else => @origin.moved(own.y, -across)
  }
}

spec fn are_apart(squares: [Square]) -> Bool {
  every later in 0..squares.size {
    every earlier in 0..later { squares[earlier].cell != squares[later].cell }
  }
}

pub type Animal {
  pub readonly placement: Placement,
  pub readonly pose: Pose,
  pub readonly squares: List<Square>,
}
  // Its body never overlaps itself.
  claim are_apart(@squares)
  claim @squares.size == 19 and not @pose.is_tangled()
  claim every square in @squares { square.weight > 0 }

pub fn Animal.new(placement: Placement, pose: Pose) -> Animal {
  require not pose.is_tangled()
  claim result.placement == placement and result.pose == pose

  squares = own_squares(pose).map(own => Square { ..own, cell: placement.locate(own.cell) })
  Animal { placement, pose, squares }
}

fn own_squares(pose: Pose) -> List<Square> {
  claim result.size == 19
  claim are_apart(result) or pose.is_tangled()

  List.filled_by(19, index => own_square(pose, index))
}

// The trunk is first, then the roots of the tail and the neck, and then the squares that move.
fn own_square(pose: Pose, index: Int) -> Square {
  match index {
    0..=11 => Square { cell: Cell(index % 4, index / 4 - 1) }
    12 => Square { cell: Cell(-1, 0) }
    13 => Square { cell: Cell(4, 0) }
    14 => Square { cell: pose.mid_tail() }
    15 => Square { cell: pose.tip(:tail), weight: club_weight }
    16 => Square { cell: pose.tip(:neck), weight: head_weight }
    17 => Square { cell: pose.tip(:hind_leg) }
    else => Square { cell: pose.tip(:front_leg) }
  }
}

pub fn Animal.tip(self, part: Part) -> Cell { @placement.locate(@pose.tip(part)) }

pub fn Animal.moved(self, across: Int, down: Int) -> Animal {
  Animal(Placement { ..@placement, origin: @placement.origin.moved(across, down) }, @pose)
}
