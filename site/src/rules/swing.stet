// The first half of a wriggle, in which a part moves and gravity hasn't had its say.
import ./animal { Animal, a_stage_crosses_nothing, never_cross }
import ./pose { Move, Part, Pose }
import ./scene { Scene, place }

pub type Refusal = at_limit | tangled | blocked

// A swing takes two stages, and there has to be room for both.
pub data Swing { from: Scene, midway: Scene, to: Scene }

pub fn swing(scene: Scene, move: Move) -> Swing fails Refusal {
  claim if succeeds {
    result.from == scene
      and is_swung(scene.animal.pose, result.to.animal.pose, move, 2)
      and result.to.animal.placement.turns == scene.animal.placement.turns
      and result.to.ground == scene.ground
  }

  claim if succeeds { result.makes(move) }

  midway = advance(scene, move)
  to = advance(midway, move)
  Swing { from: scene, midway, to }
}

// A tip that meets rock stays where it is, and shoves the body the other way.
fn advance(scene: Scene, move: Move) -> Scene fails Refusal {
  claim if succeeds { is_stage(scene, result, move) }

  pose = scene.animal.pose.swung(move) else fail Refusal.at_limit
  if pose.is_tangled() { fail Refusal.tangled }
  swung = Animal(scene.animal.placement, pose)
  proof a_stage_crosses_nothing(scene.animal, swung, move)
  if place(scene.ground, swung) is some(free) { return free }
  (held, wanted) = (scene.animal.tip(move.part), swung.tip(move.part))
  shoved = swung.moved(held.x - wanted.x, held.y - wanted.y)
  proof a_stage_crosses_nothing(scene.animal, shoved, move)
  place(scene.ground, shoved) else fail Refusal.blocked
}

pub spec fn Swing.makes(self, move: Move) -> Bool {
  is_stage(@from, @midway, move) and is_stage(@midway, @to, move)
}

// One part goes a stage further, through no other. If it has room, the body stays where it is, and
// otherwise the part's tip does. No boulder moves.
spec fn is_stage(from: Scene, to: Scene, move: Move) -> Bool {
  (before, after) = (from.animal, to.animal)
  is_swung(before.pose, after.pose, move, 1)
    and never_cross(before.squares, after.squares)
    and to.ground == from.ground
    and after.placement.turns == before.placement.turns
    and after.placement.facing == before.placement.facing
    and if from.ground.has_room_for(Animal(before.placement, after.pose)) {
      after.placement.origin == before.placement.origin
    } else {
      after.tip(move.part) == before.tip(move.part)
    }
}

// The move's part has gone this many stages its way, and no other part has changed.
pub spec fn is_swung(before: Pose, after: Pose, move: Move, stages: Int) -> Bool {
  every part: Part {
    after.stage(part) - before.stage(part)
      == if part == move.part { stages * move.way.sign } else { 0 }
  }
}
