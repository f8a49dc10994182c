// The gullies, from the easiest. They're made while the page is built, so the build fails if a
// solution doesn't replay.
import ./rules/gully { Gully, Plan }
import ./rules/pose { Pose }

pub const all = plans.map(plan => Gully(plan) catch _ { panic("a gully has a flaw") })

const plans: List<Plan> = [
  Plan {
    name: "The Brink",
    advice: "Get it on its feet by the ferns. Press the orange arrow to swing its heavy tail.",
    facing: :right,
    pose: Pose { tail: 8 },
    solution: "t- t- t-",
    map: """
      ...................
      ...................
      ...................
      #......@...........
      #..................
      #######...........#
      ########..........#
      ########..........#
      ########..........#
      #########.........#
      #########...##..F.#
      ###################
      """,
  },
  Plan {
    name: "By a Hair",
    advice: "The tail does the heavy work. When it's close, a leg or the head can make the "
      + "difference.",
    facing: :left,
    pose: Pose { tail: 2, front_leg: 0 },
    solution: "t+ t+ f+ n+",
    map: """
      ....................
      ....................
      ....................
      .............@......
      ....................
      ..............####..
      #.............####..
      #.............####.#
      ##............######
      ###.........########
      ###.F..##..#########
      ####################
      """,
  },
  Plan {
    name: "Rolling Stone",
    advice: "A roll knocks a loose boulder ahead of it. A boulder is as good as rock to stand on.",
    facing: :right,
    pose: Pose { tail: 8, neck: 0, front_leg: 0 },
    solution: "t- n+ f+ n+",
    map: """
      ....................
      ....................
      ....................
      ....................
      .....@..............
      ...................#
      ...##..............#
      ...##.............##
      ..###.............##
      .######.o.....F..###
      ##########...#######
      ####################
      """,
  },
  Plan {
    name: "Backflip",
    advice: "Get into shape before you go over the edge.",
    facing: :right,
    pose: Pose { hind_leg: 0, front_leg: 0 },
    solution: "t+ n- h+ t+ f+",
    map: """
      ....................
      ....................
      #...................
      ##...........@......
      ###.................
      ###..........#######
      ###..........#######
      ###..........#######
      ###........F.#######
      ####################
      ####################
      """,
  },
  Plan {
    name: "Push and Shove",
    advice: "A part that presses on rock stays where it is, and shoves the body the other way.",
    facing: :left,
    pose: Pose { tail: 0, neck: 4, hind_leg: 0 },
    solution: "t+ t- h+ h- t+ h+",
    map: """
      ......................
      ......................
      ......................
      ......................
      ...............@......
      ......................
      ................##....
      #...............##....
      #...............##...#
      ##............#####..#
      ##...F..##..##########
      ######################
      """,
  },
  Plan {
    name: "Head over Heels",
    advice: "Half a turn won't get it there. Go round again.",
    facing: :right,
    pose: Pose { tail: 0, neck: 0, front_leg: 0 },
    solution: "t+ n+ n- n+ n- f+",
    map: """
      ........................
      ........................
      ........................
      ......@.................
      ........................
      ...###..................
      ...###..................
      ...####.................
      #..####..#.............#
      #..#######.............#
      ##.#######............##
      ##########.........##.##
      ##########.........#####
      #############.....F#####
      #################.######
      ########################
      """,
  },
  Plan {
    name: "Stepping Stone",
    advice: "The ferns are a long way down. Knock the boulder ahead, and land astride it.",
    facing: :left,
    pose: Pose { tail: 8, neck: 0 },
    solution: "t- n+ n+ n- f- n- t+ f+",
    map: """
      ............................
      ............................
      ............................
      ......................@.....
      ............................
      .......................##...
      .......................##...
      ......................###...
      ......................###..#
      .....................#####.#
      .................###########
      .................###########
      ............o....###########
      ............##..############
      ............################
      ...F..#...##################
      ############################
      """,
  },
  Plan {
    name: "The Shallows",
    advice: "There isn't much height to spend here. It never rolls uphill, but it can jack itself"
      + " up.",
    facing: :right,
    pose: Pose { tail: 8, neck: 4 },
    solution: "t- t- t- t- h- t+ t+ t+ h+",
    map: """
      .......................
      .......................
      .......................
      ......@................
      ......................#
      ..####.o..............#
      ..######.............##
      #.######............###
      ########............###
      ##########........F.###
      ##########..###########
      #######################
      """,
  },
  Plan {
    name: "The Long Way Down",
    advice: "Each ledge decides how it meets the next.",
    facing: :left,
    pose: Pose { tail: 6, neck: 0, front_leg: 0 },
    solution: "t+ n+ t- n- h- h+ t+ f+ t-",
    map: """
      ............................
      ............................
      ............................
      ............................
      ......@.....................
      ............................
      .....##.....................
      .....##.....................
      #....##.....................
      #...###.....##..............
      ##..##########..............
      ##.###########..............
      ##############..............
      ################.o..........
      ###################.........
      ###################.F......#
      ############################
      """,
  },
  Plan {
    name: "The Overhang",
    advice: "A lean isn't always the end. Wriggle on, and see.",
    facing: :left,
    pose: Pose { tail: 0, neck: 0, hind_leg: 0, front_leg: 0 },
    solution: "t+ n+ h+ t- n- t+ t+ t+ t+ f+",
    map: """
      ......................
      ......................
      ......................
      ######.........@......
      ####..................
      #...............###...
      #...............###...
      #...............###...
      #...............###..#
      #..............#####.#
      #...........##########
      #...........##########
      #...........##########
      ###.........##########
      ###.F......###########
      ######################
      """,
  },
  Plan {
    name: "Two Stones",
    advice: "Where the boulders stop is where it lands next.",
    facing: :right,
    pose: Pose { tail: 6, neck: 0, front_leg: 0 },
    solution: "t+ f+ t- t- t- t- h- t+ t+ t+ h+ t+",
    map: """
      ............................
      ............................
      ............................
      ............................
      ............................
      .....................@......
      ............................
      .....................##.....
      .....................##....#
      .................o.o.####..#
      ..............###########.##
      ..............##############
      ..............##############
      ..........#...##############
      ..........##################
      ..........##################
      ........F.##################
      ############################
      """,
  },
  Plan {
    name: "Rockslide",
    advice: "Three boulders, and everything that you've learned.",
    facing: :right,
    pose: Pose { tail: 8, neck: 0, front_leg: 0 },
    solution: "t- n+ f+ n+ t- t- n- f- t- t+ h- f+ t- t+ h+",
    map: """
      ..............................
      ..............................
      ..............................
      ..............................
      .....@........................
      #.............................
      #####.........................
      #####.........................
      #####.........................
      #####.........................
      #####.........................
      #######.o.....................
      ###########...................
      ###########......o............
      ###########.....##............
      ###########.....###o........F.
      ###########..#######...#######
      ##############################
      """,
  },
]
