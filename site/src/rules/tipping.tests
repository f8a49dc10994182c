import ./animal { Placement }
import ./grid { Cell }
import ./pose { Pose }
import ./staging { stage }

const cliff = """
  ............
  ............
  .....@......
  ............
  #####.......
  #####.......
  #####.......
  #####.......
  """

expect weigh(stage(cliff, pose: Pose { tail: 6 })) is :holds

test "past the edge of a cliff, it turns a quarter about the corner" {
  :rolls(tip, landed) = weigh(stage(cliff)) else panic("it should roll")
  expect landed.animal.placement == Placement { origin: Cell(6, 4), turns: 3, facing: :right }
  expect tip.tilt_after(tip.frames.size) == Tilt { pivot: Cell(5, 4), degrees: 90 }
}

test "at a low step, its club catches it, and it leans" {
  map = """
    ............
    ............
    .....@......
    ............
    #####.......
    """

  // The club's far corner is 4 across and 1 up, and has to come down to 1 below: 2 × atan(1/4).
  :leans(tip) = weigh(stage(map)) else panic("it should lean")
  expect tip.tilt_after(tip.frames.size).degrees == 28
}

test "it doesn't roll through a thin shelf" {
  map = """
    ............
    ............
    .....@......
    ............
    #####...####
    #####.......
    #####.......
    #####.......
    """

  expect weigh(stage(map)) is :leans(_)
}

test "a roll knocks the boulder ahead of it, and leaves the one that it misses" {
  map = """
    ............
    ............
    .....@......
    o...........
    #####.......
    #####.......
    #####.......
    #####..o....
    """

  :rolls(tip, landed) = weigh(stage(map)) else panic("it should roll")
  expect landed.ground.boulders == [Cell(0, 3), Cell(11, 7)]
  expect tip.frames.sum(frame => frame.runs.size) == 1
}
