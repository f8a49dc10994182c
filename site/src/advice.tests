import ./gullies
import ./rules/grid { Cell }
import ./rules/gully { Gully }
import ./rules/pose { Part }
import ./rules/scene { Scene }
import ./rules/wriggle { Outcome, wriggle }

test "Stepping Stone's advice speaks of something to stand on only if it ends up standing on that" {
  gully = gullies.all[6]
  end = replay(gully)[gully.par() - 1].rest.scene
  expect gully.advice.contains("stand on") == has_a_foot_on_a_boulder(end)
}

test "each gully's advice is true of its solution" {
  gully = gullies.all[each(0..gullies.all.size)]
  expect is_true_of(gully.advice, gully, replay(gully))
}

// What each piece of advice promises. It's found by its words, so new advice needs a new arm.
fn is_true_of(advice: Str, gully: Gully, outcomes: [Outcome]) -> Bool {
  (start, end) = (gully.course.start.scene, outcomes[outcomes.size - 1].rest.scene)
  steps = outcomes.flat_map(outcome => outcome.steps)
  rolls = outcomes.map(outcome => outcome.steps.count(step => step is :roll(_, _)))
  first_roll = rolls.find_where(count => count > 0) else return false
  is_knocked = start.ground.boulders != end.ground.boulders
  match advice {
    "Get it on its feet by the ferns. Press the orange arrow to swing its heavy tail." =>
      gully.solution[0].part == :tail
    "The tail does the heavy work. When it's close, a leg or the head can make the difference." =>
      gully.solution[first_roll].part == :tail and gully.solution[gully.par() - 1].part != :tail
    "A roll knocks a loose boulder ahead of it. A boulder is as good as rock to stand on." =>
      is_knocked and has_a_foot_on_a_boulder(end)
    "Get into shape before you go over the edge." => first_roll > 1
    "A part that presses on rock stays where it is, and shoves the body the other way." =>
      steps.any(step => step is :swing(swung) and origin(swung.to) != origin(swung.from))
    "Half a turn won't get it there. Go round again." => rolls.sum() >= 6
    "The ferns are a long way down. Knock the boulder ahead, and land astride it." =>
      gully.course.ferns.y - origin(start).y > 10 and is_knocked and is_astride_a_boulder(end)
    "There isn't much height to spend here. It never rolls uphill, but it can jack itself up." =>
      steps.any(step => step is :swing(swung) and origin(swung.to).y < origin(swung.from).y)
    "Each ledge decides how it meets the next." => rolls.count(count => count > 0) > 2
    "A lean isn't always the end. Wriggle on, and see." =>
      outcomes.any(outcome => outcome.rest.lean is some(tip) and not tip.frames.is_empty())
    "Where the boulders stop is where it lands next." =>
      is_knocked and outcomes.any(outcome => lies_on_a_boulder(outcome.rest.scene))
    "Three boulders, and everything that you've learned." => start.ground.boulders.size == 3
    else => false
  }
}

fn origin(scene: Scene) -> Cell { scene.animal.placement.origin }

fn lies_on_a_boulder(scene: Scene) -> Bool {
  scene.supports().any(cell => scene.ground.boulders.has(cell))
}

fn is_astride_a_boulder(scene: Scene) -> Bool {
  (hind, front) = (scene.animal.tip(:hind_leg), scene.animal.tip(:front_leg))
  scene.ground.boulders.any(
    it => it.y == hind.y and min(hind.x, front.x) < it.x < max(hind.x, front.x)
  )
}

fn replay(gully: Gully) -> List<Outcome> {
  var outcomes = List<Outcome>()
  for move in gully.solution {
    outcomes.push(wriggle(outcomes.last()?.rest.scene else gully.course.start.scene, move))
  }

  outcomes
}

fn has_a_foot_on_a_boulder(scene: Scene) -> Bool {
  [Part.hind_leg, :front_leg].any(leg => scene.ground.boulders.has(scene.animal.tip(leg).below()))
}
