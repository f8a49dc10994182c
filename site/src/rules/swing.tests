import ./grid { Cell }
import ./staging { stage, to_back, to_belly }

const flat = "..........\n..........\n.....@....\n.........."

test "a part that swings in the air leaves the body where it is" {
  swung = swing(stage(flat), to_belly(:tail)).to.animal
  expect swung.tip(:tail) == Cell(7, 1) and swung.placement.origin == Cell(5, 2)
}

test "a club that presses on the floor lifts the body" {
  swung = swing(stage(flat, pose: Pose { tail: 2 }), to_back(:tail)).to.animal
  expect swung.tip(:tail) == Cell(6, 3) and swung.placement.origin == Cell(5, 1)
}

test "a head that presses on a wall shoves the body along" {
  scene = stage(".........\n.........\n....@....\n.........", pose: Pose { neck: 0 })
  expect swing(scene, to_belly(:neck)).to.animal.placement.origin == Cell(5, 2)
}

test "a shove is refused if there's a wall on the other side too" {
  scene = stage("........\n........\n....@...\n........", pose: Pose { neck: 0 })
  expect swing(scene, to_belly(:neck)) fails Refusal.blocked
}

test "a part can't go through another, or past its last pose" {
  expect swing(stage(flat, pose: Pose { tail: 8 }), to_back(:hind_leg)) fails Refusal.tangled
  expect swing(stage(flat, pose: Pose { front_leg: 0 }), to_belly(:neck)) fails Refusal.tangled
  expect swing(stage(flat, pose: Pose { tail: 8 }), to_belly(:tail)) fails Refusal.at_limit
}
