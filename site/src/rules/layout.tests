import ../gullies
import ./pose { all_moves }
import ./staging { to_back, to_belly }

const blank = Layout.blank(20, 12)

test "a copy of a gully has its rock, boulders, ferns and animal" {
  gully = gullies.all[each(0..gullies.all.size)]
  layout = Layout.of(gully.course)
  expect layout.ground() == gully.course.start.scene.ground and layout.ferns == gully.course.ferns
  expect layout.animal() == gully.course.start.scene.animal
}

test "a draft can have just the sizes of the twelve and of the blanks" {
  grounds = gullies.all.map(gully => gully.course.start.scene.ground)
  expect Set.of(sizes) == Set.of(grounds.map(it => (it.width, it.height)) + blank_sizes)
}

type Column = Int where 0 <= it < 20
type Row = Int where 0 <= it < 12

test "painting changes one square, unless it would add a seventh boulder" (
  dabs: List<(Column, Row, Terrain)>,
) {
  var layout = blank, painted = Map<Cell, Terrain>()
  for (x, y, terrain) in dabs {
    others = painted.count((cell, it) => it == :boulder and cell != Cell(x, y))
    next = layout.painted(Cell(x, y), terrain)
    expect (next is none) == (terrain == :boulder and others == 6)
    layout = next else continue
    painted[Cell(x, y)] = terrain
  }

  ground = layout.ground()
  for y in 0..12 {
    for x in 0..20 {
      expect terrain_in(ground, Cell(x, y)) == (painted.get(Cell(x, y)) else Terrain.air)
    }
  }
}

test "boulders that are placed in another order make the same gully" {
  (first, second) = (Cell(12, 11), Cell(14, 11))
  one_way = blank.painted(first, :boulder)?.painted(second, :boulder)
  expect one_way == blank.painted(second, :boulder)?.painted(first, :boulder)
  expect one_way?.ground().boulders == [first, second]
}

test "turning it round leaves its trunk where it is" {
  (before, after) = (blank.animal(), blank.turned_round().animal())
  expect Set.of(before.squares[..12]) == Set.of(after.squares[..12])
  expect before.tip(:neck) == Cell(2, 10) and after.tip(:neck) == Cell(9, 10)
}

test "it can be put in each of the 45 resting poses" {
  var poses = Set.of([blank.pose])
  for _ in 0..8 {
    for pose in poses.keys() {
      for move in all_moves {
        posed = Layout { ..blank, pose }.posed(move) catch _ { continue }
        poses.add(posed.pose)
      }
    }
  }

  expect poses.size == 45
}

expect Layout { ..blank, pose: Pose { tail: 8 } }.posed(to_belly(:tail)) fails Refusal.at_limit
expect Layout { ..blank, pose: Pose { tail: 8 } }.posed(to_back(:hind_leg)) fails Refusal.tangled
