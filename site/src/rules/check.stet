// Gives the verdict on a layout. Like a search, it works a position at a time.
import ./course { Course }
import ./faults { Fault, course_of, is_course_of }
import ./ferns { is_shortest_way, leads_home }
import ./layout { Layout }
import ./pose { Move }
import ./search { Search }

pub const most_positions = 10_000

// A layout that's fit to keep. Only a Check can make one.
pub type Solved {
  pub readonly layout: Layout,
  pub readonly course: Course,
  pub readonly solution: List<Move>,
}
  claim is_course_of(@course, @layout)
  claim is_shortest_way(@solution, @course.start.scene, @course.ferns)

pub type Verdict = par(Solved) | no_way_home | too_big

pub type Check {
  pub readonly layout: Layout,
  pub readonly course: Course,
  search: Search,
  positions_left: Int,
}
  claim is_course_of(@course, @layout)
  claim @search.start == @course.start.scene and @search.goal == @course.ferns

pub fn Check.new(layout: Layout, limit: Int = most_positions) -> Check fails Fault {
  claim if succeeds { result.layout == layout }

  course = course_of(layout)
  Check { layout, course, search: Search(course.start.scene, course.ferns), positions_left: limit }
}

// Looks at one more position. It gives none until it has a verdict.
pub fn Check.advance(edit self) -> Verdict? {
  claim @layout == old @layout and @course == old @course
  claim if result is some(:par(solved)) { solved.layout == @layout }
  claim if result is some(:no_way_home) {
    every moves: List<Move> { not leads_home(moves, @course.start.scene, @course.ferns) }
  }

  if @positions_left <= 0 and not @search.is_exhausted() { return Verdict.too_big }
  @positions_left -= 1
  match try @search.advance() {
    :route(solution) => Verdict.par(Solved { layout: @layout, course: @course, solution })
    :dead_end => Verdict.no_way_home
  }
}
