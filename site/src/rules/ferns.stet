// What counts as winning.
import ./animal { Animal, front_foot_index, hind_foot_index }
import ./grid { Cell }
import ./pose { Move, Part }
import ./scene { Scene }
import ./wriggle { scene_after, wriggle }

// A foot has to be within this many squares of the ferns, and level with them.
pub const reach = 2

const legs = [Part.hind_leg, Part.front_leg]

// It's upright, with both legs straight and something under each foot.
pub fn is_standing(scene: Scene) -> Bool {
  is_poised(scene.animal) and legs.all(leg => has_footing(scene, leg))
}

fn is_poised(animal: Animal) -> Bool {
  animal.placement.turns == 0 and legs.all(leg => animal.pose.stage(leg) == leg.last_stage)
}

fn has_footing(scene: Scene, leg: Part) -> Bool {
  scene.ground.is_solid(scene.animal.tip(leg).below())
}

pub fn is_beside(cell: Cell, ferns: Cell) -> Bool {
  cell.y == ferns.y and (cell.x - ferns.x).abs() <= reach
}

pub fn is_home(scene: Scene, ferns: Cell) -> Bool {
  claim result == stands_by(scene, ferns)

  is_standing(scene) and legs.any(leg => is_beside(scene.animal.tip(leg), ferns))
}

// Each square where ferns would make this home.
pub fn near_feet(scene: Scene) -> List<Cell> {
  claim every cell: Cell { result.has(cell) == stands_by(scene, cell) }

  if not is_standing(scene) { return [] }
  (hind, front) = (scene.animal.tip(:hind_leg), scene.animal.tip(:front_leg))
  var cells = List<Cell>()
  for x in min(hind.x, front.x) - reach..=max(hind.x, front.x) + reach {
    invariant every cell: Cell {
      cells.has(cell) == (cell.y == hind.y and min(hind.x, front.x) - reach <= cell.x < x)
    }

    cells.push(Cell(x, hind.y))
  }

  cells
}

// The legs whose feet have nothing under them, if that's all that keeps it from being home.
pub fn missing_footing(scene: Scene, ferns: Cell) -> List<Part> {
  claim every part: Part {
    (hind, front) = feet_of(scene.animal)
    foot = if part == :hind_leg { hind } else { front }
    result.has(part)
      == ((part == :hind_leg or part == :front_leg)
        and is_poised_by(scene.animal, ferns)
        and not scene.ground.is_solid(foot.below()))
  }

  animal = scene.animal
  if not (is_poised(animal) and legs.any(leg => is_beside(animal.tip(leg), ferns))) { return [] }
  legs.filter(leg => not has_footing(scene, leg))
}

// Plays the moves by the page's rules. None may be refused, and it has to get home on the last and
// no sooner.
pub fn solves(start: Scene, ferns: Cell, moves: [Move]) -> Bool {
  claim result == (leads_home(moves, start, ferns) and is_never_home_early(moves, start, ferns))

  var scene = start
  for played, move in moves {
    invariant replayed(start, moves[..played]) == scene
    invariant every count in 0..played { not leads_home(moves[..count], start, ferns) }

    if is_home(scene, ferns) { return false }
    proof a_refusal_is_final(start, moves, played + 1)
    outcome = wriggle(scene, move) catch _ { return false }
    scene = outcome.rest.scene
  }

  is_home(scene, ferns)
}

// Every move is allowed in its turn, and the last leaves it standing by the ferns.
pub spec fn leads_home(moves: [Move], start: Scene, ferns: Cell) -> Bool {
  replayed(start, moves) is some(end) and stands_by(end, ferns)
}

// The moves lead home, and no fewer do.
pub spec fn is_shortest_way(route: [Move], start: Scene, ferns: Cell) -> Bool {
  leads_home(route, start, ferns) and every moves: List<Move> {
    if moves.size < route.size { not leads_home(moves, start, ferns) }
  }
}

// Play stops when it gets home, so a player can make these moves only if it isn't home before any.
pub spec fn is_never_home_early(moves: [Move], start: Scene, ferns: Cell) -> Bool {
  every count in 0..moves.size { not leads_home(moves[..count], start, ferns) }
}

// Where the moves leave it, or none if one of them is refused.
pub spec fn replayed(start: Scene, moves: [Move]) -> Scene? {
  last = moves.last() else return start
  scene_after(try replayed(start, moves[..moves.size - 1]), last)
}

// It's poised by the ferns, with something under each foot.
pub spec fn stands_by(scene: Scene, ferns: Cell) -> Bool {
  (hind, front) = feet_of(scene.animal)
  is_poised_by(scene.animal, ferns)
    and scene.ground.is_solid(hind.below())
    and scene.ground.is_solid(front.below())
}

// It's upright on two straight legs, and one foot is level with the ferns and within two squares.
spec fn is_poised_by(animal: Animal, ferns: Cell) -> Bool {
  (hind, front) = feet_of(animal)
  animal.placement.turns == 0
    and animal.pose.hind_leg == 2
    and animal.pose.front_leg == 2
    and hind.y == ferns.y
    and (-2 <= hind.x - ferns.x <= 2 or -2 <= front.x - ferns.x <= 2)
}

spec fn feet_of(animal: Animal) -> (Cell, Cell) {
  (animal.squares[hind_foot_index].cell, animal.squares[front_foot_index].cell)
}

proof fn a_refusal_is_final(start: Scene, moves: [Move], count: Int) {
  require 0 <= count <= moves.size
  claim if replayed(start, moves[..count]) is none { replayed(start, moves) is none }

  if count < moves.size { a_refusal_is_final(start, moves[..moves.size - 1], count) }
}
