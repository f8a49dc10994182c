import ./animal { Animal }
import ./grid { Cell }
import ./ground { Ground }

// The animal in a gully, square with the grid.
pub type Scene { pub readonly ground: Ground, pub readonly animal: Animal }
  // Its body never overlaps rock or a boulder.
  claim every square in @animal.squares {
    not @ground.is_rock(square.cell) and not @ground.boulders.has(square.cell)
  }

// This is the only way to make a Scene.
pub fn place(ground: Ground, take animal: Animal) -> Scene? {
  claim (result is none) == any square in animal.squares { ground.is_solid(square.cell) }
  claim if result is some(scene) { scene.ground == ground and scene.animal == animal }

  if not ground.has_room_for(animal) { return none }
  Scene { ground, animal }
}

// The rock and boulders that are directly under one of the animal's squares.
pub fn Scene.supports(self) -> List<Cell> {
  @animal.squares.map(square => square.cell.below()).filter(cell => @ground.is_solid(cell))
}
