import ./pose { Pose }
import ./staging { stage }

const brink = """
  ..........
  ..........
  .....@....
  ..........
  #####.....
  """

test "the center of weight is the weighted mean of the squares" {
  // Across: trunk 12 × 4, feet 2.5 + 5.5, neck 1.5, head 2 × 0.5, tail 6.5 + 7.5, club 9 × 8.5.
  // Down: the feet are at 0.5, and the other 26 average 2.5.
  expect center_of_weight(stage(brink).animal) == Center { x: 2 * 149, y: 2 * 66, divisor: 2 * 28 }
}

test "a straight tail carries the center past the edge, and a bent one doesn't" {
  expect passed_edge(stage(brink)) == Edge { corner: Cell(5, 4), side: :right }
  expect passed_edge(stage(brink, pose: Pose { tail: 8 })) is none
}

test "a center that's exactly on the edge holds, until the lightest part moves" {
  teetering = stage(brink, pose: Pose { tail: 6 })
  center = center_of_weight(teetering.animal)
  expect center.x == 5 * center.divisor
  expect passed_edge(teetering) is none
  expect passed_edge(stage(brink, pose: Pose { tail: 6, hind_leg: 0 })) is not none
}

test "it's the same to the left" {
  map = "..........\n..........\n....@.....\n..........\n.....#####"
  expect passed_edge(stage(map, facing: :left)) == Edge { corner: Cell(5, 4), side: :left }
  expect passed_edge(stage(map, pose: Pose { tail: 6 }, facing: :left)) is none
}

test "a center over a gap holds, if a boulder props up the club" {
  scene = stage("..........\n..........\n.....@....\n........o.\n###.....#.")
  expect outermost_edge(scene, :right) == Edge { corner: Cell(9, 3), side: :right }
  expect passed_edge(scene) is none
}
