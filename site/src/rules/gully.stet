import ./animal { Animal, Placement }
import ./check { Solved }
import ./course { Course }
import ./design { Name }
import ./faults { is_course_of }
import ./ferns { is_never_home_early, is_shortest_way, leads_home, solves }
import ./grid { Side }
import ./ground { Ground, cells_marked }
import ./layout { Layout }
import ./pose { Move, Part, Pose }
import ./scene { place }
import ./wriggle { settle }

// A gully as it's written down. In the map, # is rock, o is a boulder, F is the ferns and @ is the
// animal's origin. In the solution, each move is a part's initial, and then + to swing it toward
// the belly or - toward the back.
pub data Plan { name: Text, advice: Text, map: Text, facing: Side, pose: Pose, solution: Text }

pub type Gully {
  pub readonly name: Text,
  pub readonly advice: Text,
  pub readonly course: Course,
  pub readonly solution: List<Move>,
  pub readonly layout: Layout? = none,  // Only one that a player made has this.
}
  // Each gully comes with a solution that has been replayed under the same rules.
  claim solves(@course.start.scene, @course.ferns, @solution)
  claim leads_home(@solution, @course.start.scene, @course.ferns)
  // A player could finish it, since it first gets home on its last move.
  claim is_never_home_early(@solution, @course.start.scene, @course.ferns)
  // It starts on its back, and level.
  claim @course.start.scene.animal.placement.turns == 2 and @course.start.lean is none
  // A made gully is the one that was drawn, and has no shorter solution than its par.
  claim if @layout is some(drawn) {
    is_course_of(@course, drawn) and is_shortest_way(@solution, @course.start.scene, @course.ferns)
  }

pub type Flaw = no_room | restless | unsolved

pub fn Gully.new(plan: Plan) -> Gully fails Flaw {
  on_its_back = Placement { origin: cells_marked(plan.map, '@')[0], turns: 2, facing: plan.facing }
  scene = place(Ground(plan.map), Animal(on_its_back, plan.pose)) else fail Flaw.no_room
  settled = settle(scene)
  if not settled.steps.is_empty() or settled.rest.lean is not none { fail Flaw.restless }

  course = Course { start: settled.rest, ferns: cells_marked(plan.map, 'F')[0] }
  solution = read_moves(plan.solution)
  if not solves(course.start.scene, course.ferns, solution) { fail Flaw.unsolved }
  Gully { name: plan.name, advice: plan.advice, course, solution }
}

pub fn Gully.made(name: Name, solved: Solved) -> Gully {
  claim result.name == name and result.layout == solved.layout

  (course, solution) = (solved.course, solved.solution)
  if not solves(course.start.scene, course.ferns, solution) {
    panic("a shortest way doesn't replay")
  }

  advice = "Get it on its feet by the ferns."
  Gully { name, advice, course, solution, layout: solved.layout }
}

pub fn Gully.is_made(self) -> Bool { @layout is not none }

// What its best and its attempt are saved under. A made gully's name has no part in that.
pub fn Gully.key(self) -> Text { @layout?.key() else @name }

pub fn Gully.par(self) -> Int { @solution.size }

fn read_moves(text: Str) -> List<Move> {
  text.words().list().map(word => {
    part = Part.all.first_where(it => it.name[0] == word[0]) else panic("there's no such part")
    Move { part, way: if word.ends_with("+") { :to_belly } else { :to_back } }
  })
}
