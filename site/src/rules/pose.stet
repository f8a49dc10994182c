// How the animal holds its parts. Cells here are on its own grid, where it stands facing right:
//
//       -3 -2 -1  0  1  2  3  4  5
//   -1            #  #  #  #
//    0   C  t  t  #  #  #  #  n  H
//    1            #  #  #  #
//    2            f        f
import json { Json }
import ./grid { Cell }

// A part swings through stages, from 0 (nearest the back) to its last (nearest the belly). Its tip
// moves one square at each. It only stops at the even ones, and the odd ones are on the way.
pub table Part | last_stage: Int {
  tail         | 8
  neck         | 4
  hind_leg     | 2
  front_leg    | 2
}

pub table Way | sign: Int {
  to_back     | -1
  to_belly    | 1
}

// One wriggle, which swings a part to its next pose.
pub data Move { part: Part, way: Way }
pub Move is Json

pub const all_moves = Part.all.flat_map(part => Way.all.map(way => Move { part, way }))

pub data Pose { tail: Int = 4, neck: Int = 2, hind_leg: Int = 2, front_leg: Int = 2 }
  where 0 <= tail <= 8 and 0 <= neck <= 4 and 0 <= hind_leg <= 2 and 0 <= front_leg <= 2

pub Pose is Json

// It's none if a part has no such stage.
pub fn Pose.checked(tail: u8, neck: u8, hind_leg: u8, front_leg: u8) -> Pose? {
  if tail > 8 or neck > 4 or hind_leg > 2 or front_leg > 2 { return none }
  Pose { tail, neck, hind_leg, front_leg }
}

pub fn Pose.stage(self, part: Part) -> Int {
  match part {
    :tail => @tail
    :neck => @neck
    :hind_leg => @hind_leg
    :front_leg => @front_leg
  }
}

// The pose one stage further on, or none if the part goes no further.
pub fn Pose.swung(self, move: Move) -> Pose? {
  stage = @stage(move.part) + move.way.sign
  if not (0 <= stage <= move.part.last_stage) { return none }
  match move.part {
    :tail => Pose { ..self, tail: stage }
    :neck => Pose { ..self, neck: stage }
    :hind_leg => Pose { ..self, hind_leg: stage }
    :front_leg => Pose { ..self, front_leg: stage }
  }
}

table tip_at(part: Part, stage: Int) -> Cell {
  :tail      | 0 => Cell(-1, -2)
  :tail      | 1 => Cell(-2, -2)
  :tail      | 2 => Cell(-2, -1)
  :tail      | 3 => Cell(-3, -1)
  :tail      | 4 => Cell(-3, 0)
  :tail      | 5 => Cell(-3, 1)
  :tail      | 6 => Cell(-2, 1)
  :tail      | 7 => Cell(-2, 2)
  :tail      | _ => Cell(-1, 2)
  :neck      | 0 => Cell(4, -1)
  :neck      | 1 => Cell(5, -1)
  :neck      | 2 => Cell(5, 0)
  :neck      | 3 => Cell(5, 1)
  :neck      | _ => Cell(4, 1)
  :hind_leg  | 0 => Cell(-1, 1)
  :hind_leg  | 1 => Cell(-1, 2)
  :hind_leg  | _ => Cell(0, 2)
  :front_leg | 0 => Cell(4, 1)
  :front_leg | 1 => Cell(4, 2)
  :front_leg | _ => Cell(3, 2)
}

// Where the club, the head or a foot is.
pub fn Pose.tip(self, part: Part) -> Cell { tip_at(part, @stage(part)) }

// The square between the root of the tail and its club.
pub fn Pose.mid_tail(self) -> Cell {
  match @tail {
    0 => Cell(-1, -1)
    1 => Cell(-2, -1)
    2..=6 => Cell(-2, 0)
    7 => Cell(-2, 1)
    else => Cell(-1, 1)
  }
}

// The tail can meet the hind foot, and the head can meet the front one. Animal's claim shows that
// no other two squares can meet.
pub fn Pose.is_tangled(self) -> Bool {
  hind_foot = @tip(:hind_leg)
  hind_foot == @tip(:tail) or hind_foot == @mid_tail() or @tip(:front_leg) == @tip(:neck)
}

// It's one that the animal can stop in.
pub fn Pose.is_resting(self) -> Bool {
  @tail % 2 == 0
    and @neck % 2 == 0
    and @hind_leg % 2 == 0
    and @front_leg % 2 == 0
    and not @is_tangled()
}
