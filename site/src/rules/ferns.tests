import ./pose { Pose }
import ./staging { stage }

const floor = "............\n...@........\n............\n............"

test "either foot may be up to two squares from the ferns, on their level" {
  scene = stage(floor, turns: 0)
  expect is_home(scene, Cell(8, 3)) and is_home(scene, Cell(1, 3))
  expect not is_home(scene, Cell(9, 3)) and not is_home(scene, Cell(0, 3))
  expect not is_home(scene, Cell(8, 2))
}

test "it isn't standing on its back, on splayed legs, or with a foot over a hole" {
  expect not is_standing(stage("..........\n..........\n.....@....\n.........."))
  belly_flop = "..........\n...@......\n.........."
  expect not is_standing(stage(belly_flop, pose: Pose { hind_leg: 0, front_leg: 0 }, turns: 0))
  expect not is_standing(stage("{floor}\n######.#####", turns: 0))
  expect is_standing(stage("{floor}\n######o#####", turns: 0))
}

test "a foot misses its footing only if that's all that's missing" {
  ferns = Cell(8, 3)
  expect missing_footing(stage("{floor}\n###.########", turns: 0), ferns) == [:hind_leg]
  expect missing_footing(stage("{floor}\n######.#####", turns: 0), ferns) == [:front_leg]
  expect missing_footing(stage("{floor}\n###.##.#####", turns: 0), ferns) == legs
  expect missing_footing(stage("{floor}\n######o#####", turns: 0), ferns) == []
  expect missing_footing(stage("{floor}\n######.#####", turns: 0), Cell(9, 3)) == []
  splayed = stage("{floor}\n######.#####", pose: Pose { hind_leg: 0 }, turns: 0)
  expect missing_footing(splayed, ferns) == []
}
