// One whole move: a part swings, and then the animal falls and rolls until it comes to rest.
import ./balance { is_overbalanced }
import ./pose { Move }
import ./scene { Scene, place }
import ./swing { Refusal, Swing, is_swung, swing }
import ./tipping { Tip, weigh }

pub type Step = swing(Swing) | fall(from: Scene, to: Scene) | roll(Tip)

// `lean` shows how it has sagged, if it's overbalanced but can't roll.
pub type Rest { pub readonly scene: Scene, pub readonly lean: Tip? }
  // It never hangs in the air, and never sits there overbalanced without tipping.
  claim not @scene.supports().is_empty()
  claim (@lean is none) == not (is_overbalanced(@scene, :left) or is_overbalanced(@scene, :right))
  claim if @lean is some(tip) { tip.scene == @scene }

pub data Outcome { steps: List<Step>, rest: Rest }

pub fn wriggle(scene: Scene, move: Move) -> Outcome fails Refusal {
  claim if succeeds {
    is_swung(scene.animal.pose, result.rest.scene.animal.pose, move, 2)
  }

  claim if succeeds { result.rest.scene.ground.has_rock_of(scene.ground) }

  swung = swing(scene, move)
  var outcome = settle(swung.to)
  outcome.steps.insert(0, :swing(swung))
  outcome
}

pub fn settle(start: Scene) -> Outcome {
  // An animal that's held up and balanced stays just as it is.
  spec is_balanced = not (is_overbalanced(start, :left) or is_overbalanced(start, :right))
  spec is_steady = is_balanced and not start.supports().is_empty()
  claim if is_steady { result.rest.scene == start and result.steps.is_empty() }
  claim result.rest.scene.animal.pose == start.animal.pose
  claim result.rest.scene.ground.has_rock_of(start.ground)

  var steps = List<Step>()
  var scene = start
  loop {
    if scene.supports().is_empty() {
      lower = place(scene.ground, scene.animal.moved(0, 1)) else panic("nothing is under it")
      steps.push(:fall(scene, lower))
      scene = lower
      continue
    }

    match weigh(scene) {
      :holds => return Outcome { steps, rest: Rest { scene, lean: none } }
      :leans(tip) => return Outcome { steps, rest: Rest { scene, lean: tip } }
      :rolls(tip, landed) => {
        steps.push(:roll(tip))
        scene = landed
      }
    }
  }
}
