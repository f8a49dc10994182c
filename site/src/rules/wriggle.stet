// One whole move: a part swings, and then the animal falls and rolls until it comes to rest.
import ./balance { is_overbalanced }
import ./grid { Cell }
import ./pose { Move }
import ./scene { Scene, place }
import ./swing { Refusal, Swing, is_swung, swing }
import ./tilt { Tilt, runs_into }
import ./tipping { Tip, weigh }

pub type Step = swing(Swing) | fall(from: Scene, to: Scene) | roll(tip: Tip, landed: Scene)

// `lean` shows how it has sagged, if it's overbalanced but can't roll. If it's wedged, and can't
// tip by even a degree, that has no frames.
pub type Rest { pub readonly scene: Scene, pub readonly lean: Tip? }
  // It never hangs in the air, and never sits there overbalanced without tipping.
  claim not @scene.supports().is_empty()
  claim (@lean is none) == not (is_overbalanced(@scene, :left) or is_overbalanced(@scene, :right))
  claim if @lean is some(tip) { tip.scene == @scene }
  claim if @lean is some(tip) { tip.is_a_lean() }

// The rock and the boulders that one more degree of tip would run into.
pub fn Rest.obstacles(self) -> Set<Cell> {
  claim if @lean is some(tip) {
    further = Tilt { pivot: tip.edge.corner, degrees: (tip.frames.size + 1) * tip.edge.side.sign }
    every cell: Cell {
      result.has(cell) == runs_into(further, @scene.animal, @scene.ground, cell)
    }
  }

  // Nothing stops an animal that's balanced, and something stops any lean short of 89 degrees.
  claim if @lean is some(tip) {
    tip.frames.size >= 89 or not result.is_empty()
  } else {
    result.is_empty()
  }

  tip = @lean else return Set<Cell>()
  tilt = Tilt { pivot: tip.edge.corner, degrees: tip.edge.side.outward(tip.frames.size + 1) }
  tilt.obstacles(@scene.animal, @scene.ground)
}

pub data Outcome { steps: List<Step>, rest: Rest }

pub fn wriggle(scene: Scene, move: Move) -> Outcome fails Refusal {
  claim if succeeds {
    is_swung(scene.animal.pose, result.rest.scene.animal.pose, move, 2)
  }

  claim if succeeds { result.rest.scene.ground.has_rock_of(scene.ground) }

  // It begins with the swing, and each step starts where the one before it ended.
  claim if succeeds {
    result.steps.first() is some(:swing(first)) and first.makes(move)
  }

  claim if succeeds { lead_from(result.steps, scene, result.rest.scene) }
  claim if succeeds {
    every i in 1..result.steps.size { result.steps[i].obeys_gravity() }
  }

  // If the swing leaves it held up and balanced, nothing more happens.
  claim if succeeds and is_steady(result.steps[0].end()) {
    result.steps.size == 1
      and result.rest.scene == result.steps[0].end()
      and result.rest.lean is none
  }

  // It keeps every boulder, and only one that's knocked moves.
  claim if succeeds { only_knocked_move(result.steps, scene, result.rest.scene) }

  claim scene_after(scene, move) == if succeeds { some(result.rest.scene) } else { none }

  swung = swing(scene, move)
  var outcome = settle(swung.to)
  outcome.steps.insert(0, :swing(swung))
  outcome
}

// Where a wriggle leaves it, or none if that's refused. Claims about a series of wriggles use this.
pub fn scene_after(scene: Scene, move: Move) -> Scene? {
  swung = swing(scene, move) catch _ { return none }
  settle(swung.to).rest.scene
}

pub fn settle(start: Scene) -> Outcome {
  // An animal that's held up and balanced stays just as it is.
  claim if is_steady(start) { result.rest.scene == start and result.steps.is_empty() }
  claim result.rest.scene.animal.pose == start.animal.pose
  claim result.rest.scene.ground.has_rock_of(start.ground)
  claim lead_from(result.steps, start, result.rest.scene)
  claim every step in result.steps { step.obeys_gravity() }
  claim only_knocked_move(result.steps, start, result.rest.scene)

  var steps = List<Step>()
  var scene = start
  loop {
    invariant lead_from(steps, start, scene)
    invariant every step in steps { step.obeys_gravity() }
    invariant only_knocked_move(steps, start, scene)

    if scene.supports().is_empty() {
      lower = place(scene.ground, scene.animal.moved(0, 1)) else panic("nothing is under it")
      steps.push(:fall(scene, lower))
      scene = lower
      continue
    }

    match weigh(scene) {
      :holds => return Outcome { steps, rest: Rest { scene, lean: none } }
      :leans(tip) => return Outcome { steps, rest: Rest { scene, lean: tip } }
      :rolls(tip, landed) => {
        steps.push(:roll(tip, landed))
        scene = landed
      }
    }
  }
}

spec fn is_steady(scene: Scene) -> Bool {
  is_balanced = not (is_overbalanced(scene, :left) or is_overbalanced(scene, :right))
  is_balanced and not scene.supports().is_empty()
}

spec fn Step.start(self) -> Scene {
  match self {
    :swing(swung) => swung.from
    :fall(from, _) => from
    :roll(tip, _) => tip.scene
  }
}

spec fn Step.end(self) -> Scene {
  match self {
    :swing(swung) => swung.to
    :fall(_, to) => to
    :roll(_, landed) => landed
  }
}

// The steps go from the one scene to the other, with no gap between them.
spec fn lead_from(steps: [Step], start: Scene, end: Scene) -> Bool {
  if steps.is_empty() { return start == end }
  steps[0].start() == start
    and steps[steps.size - 1].end() == end
    and every i in 1..steps.size { steps[i].start() == steps[i - 1].end() }
}

// It falls only if nothing holds it up, and then one square straight down. A Tip has its own
// claims.
spec fn Step.obeys_gravity(self) -> Bool {
  match self {
    :swing(_) => false
    :fall(from, to) => from.supports().is_empty() and is_one_lower(to, from)
    :roll(tip, landed) => tip.lands_in(landed)
  }
}

spec fn is_one_lower(to: Scene, from: Scene) -> Bool {
  to.ground == from.ground and every i in 0..19 {
    (before, after) = (from.animal.squares[i].cell, to.animal.squares[i].cell)
    after.x == before.x and after.y == before.y + 1
  }
}

spec fn only_knocked_move(steps: [Step], start: Scene, end: Scene) -> Bool {
  (before, after) = (start.ground.boulders, end.ground.boulders)
  after.size == before.size and every i in 0..before.size {
    after[i] == before[i] or any step in steps { step is :roll(tip, _) and tip.knocks(i) }
  }
}
