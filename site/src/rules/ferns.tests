import ./pose { Pose }
import ./staging { stage }

const floor = "............\n...@........\n............\n............"

test "either foot may be up to two squares from the ferns, on their level" {
  scene = stage(floor, turns: 0)
  expect is_home(scene, Cell(8, 3)) and is_home(scene, Cell(1, 3))
  expect not is_home(scene, Cell(9, 3)) and not is_home(scene, Cell(0, 3))
  expect not is_home(scene, Cell(8, 2))
}

test "it isn't standing on its back, on splayed legs, or with a foot over a hole" {
  expect not is_standing(stage("..........\n..........\n.....@....\n.........."))
  belly_flop = "..........\n...@......\n.........."
  expect not is_standing(stage(belly_flop, pose: Pose { hind_leg: 0, front_leg: 0 }, turns: 0))
  expect not is_standing(stage("{floor}\n######.#####", turns: 0))
  expect is_standing(stage("{floor}\n######o#####", turns: 0))
}
