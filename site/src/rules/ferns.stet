// What counts as winning.
import ./grid { Cell }
import ./pose { Move, Part }
import ./scene { Scene }
import ./wriggle { wriggle }

// A foot has to be within this many squares of the ferns, and level with them.
pub const reach = 2

const legs = [Part.hind_leg, Part.front_leg]

// It's upright, with both legs straight and something under each foot.
pub fn is_standing(scene: Scene) -> Bool {
  animal = scene.animal
  animal.placement.turns == 0
    and legs.all(leg => animal.pose.stage(leg) == leg.last_stage)
    and legs.all(leg => scene.ground.is_solid(animal.tip(leg).below()))
}

pub fn is_beside(cell: Cell, ferns: Cell) -> Bool {
  cell.y == ferns.y and (cell.x - ferns.x).abs() <= reach
}

pub fn is_home(scene: Scene, ferns: Cell) -> Bool {
  is_standing(scene) and legs.any(leg => is_beside(scene.animal.tip(leg), ferns))
}

// Plays the moves just as the page would. None may be refused, and they have to end at the ferns.
pub fn solves(start: Scene, ferns: Cell, moves: [Move]) -> Bool {
  var scene = start
  for move in moves {
    outcome = wriggle(scene, move) catch _ { return false }
    scene = outcome.rest.scene
  }

  is_home(scene, ferns)
}
