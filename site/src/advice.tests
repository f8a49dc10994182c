import ./gullies
import ./rules/gully { Gully }
import ./rules/pose { Part }
import ./rules/scene { Scene }
import ./rules/wriggle { Outcome, wriggle }

test "Stepping Stone's advice speaks of something to stand on only if it ends up standing on that" {
  gully = gullies.all[6]
  end = replay(gully)[gully.par() - 1].rest.scene
  expect gully.advice.contains("stand on") == has_a_foot_on_a_boulder(end)
}

fn replay(gully: Gully) -> List<Outcome> {
  var outcomes = List<Outcome>()
  for move in gully.solution {
    outcomes.push(wriggle(outcomes.last()?.rest.scene else gully.start.scene, move))
  }

  outcomes
}

fn has_a_foot_on_a_boulder(scene: Scene) -> Bool {
  [Part.hind_leg, :front_leg].any(leg => scene.ground.boulders.has(scene.animal.tip(leg).below()))
}
