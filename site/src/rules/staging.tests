// Sets up scenes for the other tests.
import ./animal { Animal, Placement, QuarterTurns }
import ./grid { Side }
import ./ground { Ground, cells_marked }
import ./pose { Move, Part, Pose }
import ./scene { Scene, place }

// In the map, @ is the animal's origin, which is the square of its trunk that the tail grows from.
// Unless told otherwise, it lies on its back with its tail to the right.
pub fn stage(
  map: Str,
  pose: Pose = Pose {},
  turns: QuarterTurns = 2,
  facing: Side = :right,
) -> Scene {
  placement = Placement { origin: cells_marked(map, '@')[0], turns, facing }
  place(Ground(map), Animal(placement, pose)) else panic("the animal doesn't fit there")
}

pub fn to_back(part: Part) -> Move { Move { part, way: :to_back } }
pub fn to_belly(part: Part) -> Move { Move { part, way: :to_belly } }
