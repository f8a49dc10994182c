// A gully as a player draws it, which may not be fit to play.
import json { Json }
import ./animal { Animal, Placement }
import ./course { Course }
import ./grid { Cell, Side }
import ./ground { Ground }
import ./pose { Move, Pose }
import ./swing { Refusal }

pub const most_boulders = 6
pub const blank_sizes = [(20, 12), (32, 18)]

// The maker can't resize a draft, so it's as large as a blank one or as one of the twelve.
const sizes = [
  (19, 12), (20, 11), (20, 12), (22, 12), (22, 16), (23, 12), (24, 16), (28, 17), (28, 18),
  (30, 18), (32, 18),
]

pub table Terrain | mark: Str {
  air             | "."
  rock            | "#"
  boulder         | "o"
}

// Each gully has just one Layout, in whatever order it was drawn. That matters to play too, since
// a roll knocks boulders in the order that the map lists them.
//
// The animal lies on its back. `middle` is the left one of the two squares in the middle of its
// trunk, so it stays where it is when it's turned round.
pub data Layout { rows: List<Text>, ferns: Cell, middle: Cell, facing: Side, pose: Pose }
  where is_a_map(rows) and is_on(rows, ferns) and is_on(rows, middle) and pose.is_resting()

pub Layout is Json

fn is_a_map(rows: [Text]) -> Bool {
  first = rows.first() else return false
  sizes.has((first.size, rows.size))
    and rows.all(row => row.size == first.size and row.bytes.all(mark => mark is '.' | '#' | 'o'))
    and count_boulders(rows) <= most_boulders
}

fn count_boulders(rows: [Text]) -> Int { rows.sum(row => row.bytes.count(mark => mark == 'o')) }

fn is_on(rows: [Text], cell: Cell) -> Bool {
  0 <= cell.y < rows.size and 0 <= cell.x < rows[cell.y].size
}

// It's none if the maker couldn't have drawn that.
pub fn Layout.checked(
  rows: [Text],
  ferns: Cell,
  middle: Cell,
  facing: Side,
  pose: Pose,
) -> Layout? {
  if not (is_a_map(rows) and is_on(rows, ferns) and is_on(rows, middle) and pose.is_resting()) {
    return none
  }

  Layout { rows, ferns, middle, facing, pose }
}

// There's no rock, and the animal and the ferns are on the floor.
pub fn Layout.blank(width: Int, height: Int) -> Layout {
  Layout {
    rows: List.filled(height, Terrain.air.mark.repeat(width)),
    ferns: Cell(width - 3, height - 1),
    middle: Cell(5, height - 2),
    facing: :right,
    pose: Pose {},
  }
}

pub fn Layout.of(course: Course) -> Layout {
  (ground, animal) = (course.start.scene.ground, course.start.scene.animal)
  rows = List.filled_by(ground.height, y => {
    List.filled_by(ground.width, x => terrain_in(ground, Cell(x, y)).mark).join("")
  })

  facing = animal.placement.facing
  middle = animal.placement.origin.moved(-middle_to_origin(facing), 0)
  Layout { rows, ferns: course.ferns, middle, facing, pose: animal.pose }
}

fn terrain_in(ground: Ground, cell: Cell) -> Terrain {
  if ground.is_rock(cell) { :rock } else if ground.boulders.has(cell) { :boulder } else { :air }
}

fn middle_to_origin(facing: Side) -> Int {
  if facing == :right { 2 } else { -1 }
}

// What a made gully, its best and its attempt are saved under.
pub fn Layout.key(self) -> Text { json.encode(self) }

// Two made gullies never share a best or an attempt.
pub proof fn keys_differ(one: Layout, other: Layout) {
  claim if one.key() == other.key() { json.try_decode<Layout>(one.key()) == one and one == other }
}

pub fn Layout.width(self) -> Int { @rows[0].size }
pub fn Layout.height(self) -> Int { @rows.size }
pub fn Layout.has(self, cell: Cell) -> Bool { is_on(@rows, cell) }
pub fn Layout.ground(self) -> Ground { Ground(@rows.join("\n")) }

// The square of the map that's nearest to a cell.
pub fn Layout.nearest(self, cell: Cell) -> Cell {
  Cell(cell.x.clamp(0, @width() - 1), cell.y.clamp(0, @height() - 1))
}

pub fn Layout.animal(self) -> Animal {
  origin = @middle.moved(middle_to_origin(@facing), 0)
  Animal(Placement { origin, turns: 2, facing: @facing }, @pose)
}

// It's none if that would make too many boulders.
pub fn Layout.painted(self, cell: Cell, terrain: Terrain) -> Layout? {
  require @has(cell)

  var rows = @rows
  row = @rows[cell.y]
  rows[cell.y] = "{row[..cell.x]}{terrain.mark}{row[cell.x + 1..]}"
  if count_boulders(rows) > most_boulders { none } else { Layout { ..self, rows } }
}

pub fn Layout.turned_round(self) -> Layout {
  Layout { ..self, facing: if @facing == :right { :left } else { :right } }
}

// One part goes to its next pose. Unlike a wriggle, this takes no notice of the rock.
pub fn Layout.posed(self, move: Move) -> Layout fails Refusal {
  pose = @pose.swung(move)?.swung(move) else fail Refusal.at_limit
  if pose.is_tangled() { fail Refusal.tangled }
  Layout { ..self, pose }
}
