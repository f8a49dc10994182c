// Draws layouts for the other tests.
import ../gullies
import ./check { Check, Verdict, most_positions }
import ./grid { Cell }
import ./layout { Layout, Terrain }
import ./pose { Pose }

// The first gully is number 1.
pub fn copy_of(number: Int) -> Layout { Layout.of(gullies.all[number - 1].course) }

pub fn painted(layout: Layout, x: Int, y: Int, terrain: Terrain) -> Layout {
  layout.painted(Cell(x, y), terrain) else panic("that's too many boulders")
}

// Rolling Stone with its ferns further off has par 10, and The Brink after one wriggle has par 2.
pub fn far_ferns() -> Layout { Layout { ..copy_of(3), ferns: Cell(15, 9) } }
pub fn nearer_brink() -> Layout { Layout { ..copy_of(1), pose: Pose { tail: 6 } } }

// The link that the page gave for Far Ferns, before links were short.
pub const long_link =
  "gully=eyJuYW1lIjoiRmFyIEZlcm5zIiwibGF5b3V0Ijp7InJvd3MiOlsiLi4uLi4uLi4uLi4uLi4uLi4uLi4iLC"
    + "IuLi4uLi4uLi4uLi4uLi4uLi4uLiIsIi4uLi4uLi4uLi4uLi4uLi4uLi4uIiwiLi4uLi4uLi4uLi4uLi4uLi4uLi"
    + "4iLCIuLi4uLi4uLi4uLi4uLi4uLi4uLiIsIi4uLi4uLi4uLi4uLi4uLi4uLi4jIiwiLi4uIyMuLi4uLi4uLi4uLi"
    + "4uLiMiLCIuLi4jIy4uLi4uLi4uLi4uLi4jIyIsIi4uIyMjLi4uLi4uLi4uLi4uLiMjIiwiLiMjIyMjIy5vLi4uLi"
    + "4uLi4jIyMiLCIjIyMjIyMjIyMjLi4uIyMjIyMjIyIsIiMjIyMjIyMjIyMjIyMjIyMjIyMjIl0sImZlcm5zIjp7In"
    + "giOjE1LCJ5Ijo5fSwibWlkZGxlIjp7IngiOjMsInkiOjR9LCJmYWNpbmciOiJyaWdodCIsInBvc2UiOnsidGFpbC"
    + "I6OCwibmVjayI6MCwiaGluZF9sZWciOjIsImZyb250X2xlZyI6MH19fQ"

// It's within the limit, and has only what a chat app takes as part of a link.
pub fn is_short(link: Str, limit: Int) -> Bool {
  link.size <= limit
    and link.bytes.all(c => c is 'A'..='Z' | 'a'..='z' | '0'..='9' | '-' | '_' | '=')
}

// The Brink, in a corner of the largest map, with six boulders that are walled off from it.
pub fn roomy_brink() -> Layout {
  brink = copy_of(1)
  rows = brink.rows.map(row => row + "#".repeat(13)) + List.filled(6, "#".repeat(32))
  var layout = Layout { ..brink, rows }
  for x in 26..32 { layout = painted(layout, x, 17, :boulder) }
  layout
}

// It has 13,867 positions, and none is home.
pub fn labyrinth() -> Layout {
  map = """
    ................................
    ................................
    ................................
    ................................
    #...............................
    o##.............................
    ###.##.#........................
    ######.#........................
    ########.#..o...................
    ########.####...................
    ########.#####..#o..............
    ########.#########..............
    ########.#########..#...........
    ########.##############.o.......
    #########################.#.....
    ############################..o.
    #############################.o.
    ###############################.
    """

  rows = map.lines().map(row => "{row}")
  Layout { rows, ferns: Cell(0, 3), middle: Cell(5, 4), facing: :right, pose: Pose {} }
}

pub fn verdict_on(layout: Layout, limit: Int = most_positions) -> Verdict {
  var check = Check(layout, limit: limit) catch _ { panic("it has a fault") }
  loop {
    if check.advance() is some(verdict) { return verdict }
  }
}

pub fn par_of(layout: Layout, limit: Int = most_positions) -> Int? {
  :par(solved) = verdict_on(layout, limit: limit) else return none
  solved.solution.size
}
