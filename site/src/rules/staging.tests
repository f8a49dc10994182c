// Sets up scenes, and checks their boulders, for the other tests.
import ./animal { Animal, Placement, QuarterTurns }
import ./grid { Side }
import ./ground { Ground, cells_marked }
import ./pose { Move, Part, Pose }
import ./scene { Scene, place }

// In the map, @ is the animal's origin, which is the square of its trunk that the tail grows from.
// Unless told otherwise, it lies on its back with its tail to the right.
pub fn stage(
  map: Str,
  pose: Pose = Pose {},
  turns: QuarterTurns = 2,
  facing: Side = :right,
) -> Scene {
  placement = Placement { origin: cells_marked(map, '@')[0], turns, facing }
  place(Ground(map), Animal(placement, pose)) else panic("the animal doesn't fit there")
}

pub fn to_back(part: Part) -> Move { Move { part, way: :to_back } }
pub fn to_belly(part: Part) -> Move { Move { part, way: :to_belly } }

// There are as many as at the start, each on its own square, out of the rock and held up.
pub fn expect_sound_boulders(ground: Ground, at_start: Ground) {
  expect Set.of(ground.boulders).size == ground.boulders.size == at_start.boulders.size
  expect ground.boulders.all(cell => not ground.is_rock(cell) and ground.is_solid(cell.below()))
}
