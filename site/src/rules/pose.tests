test "a tip moves one square, and never diagonally, at each stage" {
  for part in Part.all {
    for stage in 0..part.last_stage {
      (from, to) = (tip_at(part, stage), tip_at(part, stage + 1))
      expect (from.x - to.x).abs() + (from.y - to.y).abs() == 1
    }
  }
}

expect Pose {}.swung(Move { part: :tail, way: :to_back }) == Pose { tail: 3 }
expect Pose { tail: 0 }.swung(Move { part: :tail, way: :to_back }) is none
expect Pose {}.swung(Move { part: :hind_leg, way: :to_belly }) is none

expect Pose { tail: 8, hind_leg: 0 }.is_tangled()
expect Pose { tail: 8, hind_leg: 1 }.is_tangled()
expect Pose { neck: 4, front_leg: 0 }.is_tangled()
expect not Pose { tail: 8, neck: 4 }.is_tangled()
expect not Pose { tail: 6, hind_leg: 0, front_leg: 0 }.is_tangled()
