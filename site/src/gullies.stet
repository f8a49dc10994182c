// The gullies, from the easiest. They're made while the page is built, so the build fails if a
// solution doesn't replay.
import ./rules/gully { Gully, Plan }
import ./rules/pose { Pose }

pub const all = plans.map(plan => Gully(plan) catch _ { panic("a gully has a flaw") })

const plans: List<Plan> = [
  Plan {
    name: "The Brink",
    advice: "The club is the heavy end. Swing it out until the balance point passes the edge.",
    facing: :right,
    pose: Pose { tail: 8, neck: 0 },
    solution: "tail- tail+",
    map: """
      ....................
      ....................
      ....................
      ....................
      #......@............
      #..................#
      #######............#
      #######............#
      #######...........##
      #######..........###
      #########..##..F.###
      ####################
      """,
  },
]
