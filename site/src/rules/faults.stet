// What can be wrong with a layout, short of its having no way home.
import ./balance { passed_edge }
import ./course { Course }
import ./grid { Cell }
import ./layout { Layout }
import ./scene { place }
import ./wriggle { Rest, settle }

// They're looked for in this order.
pub type Problem = no_room | hanging_boulder | falls | overbalanced | stray_ferns

pub data Fault { problem: Problem, squares: List<Cell> }

// How the animal starts, wherever the ferns are.
pub fn start_of(layout: Layout) -> Rest fails Fault {
  claim if succeeds {
    result.scene.ground == layout.ground()
      and result.scene.animal == layout.animal()
      and result.lean is none
  }

  (ground, animal) = (layout.ground(), layout.animal())
  body = animal.squares.map(square => square.cell)
  refuse(:no_room, body.filter(cell => not layout.has(cell) or ground.is_solid(cell)))
  refuse(:hanging_boulder, ground.boulders.filter(cell => not ground.is_solid(cell.below())))
  scene = place(ground, animal) else panic("it was found to have room")
  if scene.supports().is_empty() { fail Fault { problem: :falls, squares: body } }
  if passed_edge(scene) is some(edge) {
    beyond = body.filter(cell => (cell.x >= edge.corner.x) == (edge.side == :right))
    fail Fault { problem: :overbalanced, squares: beyond }
  }

  settle(scene).rest
}

fn refuse(problem: Problem, take squares: List<Cell>) fails Fault {
  if not squares.is_empty() { fail Fault { problem, squares } }
}

pub fn course_of(layout: Layout) -> Course fails Fault {
  claim if succeeds { is_course_of(result, layout) }

  start = start_of(layout)
  if not suits_ferns(start, layout.ferns) {
    fail Fault { problem: :stray_ferns, squares: [layout.ferns] }
  }

  Course { start, ferns: layout.ferns }
}

// It's a square of the map that has nothing in it, not even the animal, and has rock under it.
pub fn suits_ferns(start: Rest, cell: Cell) -> Bool {
  (ground, animal) = (start.scene.ground, start.scene.animal)
  cell.y >= 0
    and not ground.is_solid(cell)
    and animal.squares.all(square => square.cell != cell)
    and ground.is_rock(cell.below())
}

// What's played is what was drawn. The animal starts level and in the map, no boulder hangs in the
// air, and the ferns grow on rock.
pub spec fn is_course_of(course: Course, layout: Layout) -> Bool {
  (ground, animal) = (course.start.scene.ground, course.start.scene.animal)
  ground == layout.ground()
    and animal == layout.animal()
    and course.ferns == layout.ferns
    and course.start.lean is none
    and (every square in animal.squares { layout.has(square.cell) and square.cell != course.ferns })
    and (every boulder in ground.boulders { ground.is_solid(boulder.below()) })
    and not ground.is_solid(course.ferns)
    and ground.is_rock(course.ferns.below())
}
