import ./animal { Placement }
import ./grid { Cell }
import ./pose { Pose }
import ./staging { stage, to_back }

const cliff = """
  ............
  ............
  .....@......
  ............
  #####.......
  #####.......
  #####.......
  #####.......
  #####.......
  #####.......
  """

test "the first swing of the tail brings it to the brink, and the second sends it over" {
  first = wriggle(stage(cliff, pose: Pose { tail: 8 }), to_back(:tail))
  expect first.steps is [:swing(_)] and first.rest.lean is none

  // It turns once, drops two squares, and is left balanced on its club.
  second = wriggle(first.rest.scene, to_back(:tail))
  expect second.steps is [:swing(_), :roll(_, _), :fall(_, _), :fall(_, _)]
  expect second.rest.scene.animal.placement
    == Placement { origin: Cell(6, 6), turns: 3, facing: :right }
  expect second.rest.lean is none
}

test "jacked up on its club on level ground, it sags toward its head" {
  flat = "..........\n..........\n.....@....\n.........."
  outcome = wriggle(stage(flat, pose: Pose { tail: 2 }), to_back(:tail))
  expect outcome.rest.lean.map(tip => tip.edge.side) == :left
  expect outcome.rest.scene.animal.placement.turns == 2
}
