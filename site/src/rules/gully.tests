import ./grid { Cell }
import ./search { Finding, Search }
import ./staging { stage }

const step_down = Plan {
  name: "Step",
  advice: "",
  map: """
    ..................
    ..................
    .......@..........
    ..................
    #######...........
    #######...........
    #######...........
    #######...........
    #########..##..F..
    """,
  facing: :right,
  pose: Pose { tail: 8, neck: 0 },
  solution: "t- t+",
}

expect Gully(step_down).par() == 2
expect Gully(Plan { ..step_down, solution: "t-" }) fails Flaw.unsolved
expect Gully(Plan { ..step_down, solution: "t+ t- t+" }) fails Flaw.unsolved
expect Gully(Plan { ..step_down, pose: Pose {} }) fails Flaw.restless

test "a search finds the shortest way" {
  gully = Gully(step_down)
  expect Search(gully.course.start.scene, gully.course.ferns).finish() == :route(gully.solution)
}

test "a search finds that there's no getting up from level ground" {
  flat = stage("..........\n..........\n.....@....\n..........")
  expect Search(flat, Cell(9, 3)).finish() == :dead_end
}

test "a search that has found a way keeps giving it, and never goes on to a dead end" {
  gully = Gully(step_down)
  var search = Search(gully.course.start.scene, gully.course.ferns)
  while search.advance() is none {}
  for _ in 0..500 { expect search.advance() == Finding.route(gully.solution) }
}
