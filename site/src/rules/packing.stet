// A layout in as few bytes as a link needs. Links that have been sent depend on this order:
//
// - Eleven bytes for the size, the ferns, the animal's place, its facing and its pose.
// - Four bytes for each row, with a bit for each square of rock, from the lowest bit of the first.
// - Two bytes for each boulder, its column and its row, in the order that the map is read.
import ./grid { Cell, Side }
import ./layout { Layout }
import ./pose { Pose }

const head_size = 11
const row_size = 4

pub fn pack(layout: Layout) -> List<u8> {
  claim result.size <= 95
  claim unpack(result) == layout

  head_of(layout) + rock_of(layout.rows) + boulders_of(layout.rows)
}

fn head_of(layout: Layout) -> List<u8> {
  (ferns, middle, pose) = (layout.ferns, layout.middle, layout.pose)
  [
    u8(layout.width()), u8(layout.height()), u8(ferns.x), u8(ferns.y), u8(middle.x), u8(middle.y),
    u8(Int(layout.facing)), u8(pose.tail), u8(pose.neck), u8(pose.hind_leg), u8(pose.front_leg),
  ]
}

fn rock_of(rows: [Text]) -> List<u8> {
  require rows.all(row => row.size <= 32)
  claim result.size == row_size * rows.size
  claim every y in 0..rows.size { result.le32(row_size * y) == rock_bits(rows[y]) }

  var rock = List<u8>()
  for row in rows { rock.put_le32(rock_bits(row)) }
  rock
}

fn rock_bits(row: Str) -> u32 {
  require row.size <= 32
  claim every x in 0..row.size { has_bit32(result, x) == (row[x] == '#') }

  var bits: u32 = 0
  for x, mark in row.bytes {
    if mark == '#' { bits |= u32(1) << x }
  }

  bits
}

fn boulders_of(rows: [Text]) -> List<u8> {
  require rows.size <= 32 and rows.all(row => row.size <= 32)
  claim result.size == 2 * boulders_in(rows)
  claim every y in 0..rows.size {
    every x in 0..rows[y].size { lists(result, x, y) == (rows[y][x] == 'o') }
  }

  var places = List<u8>()
  for y, row in rows {
    invariant places.size == 2 * boulders_in(rows[..y])

    for x, mark in row.bytes {
      invariant places.size == 2 * (boulders_in(rows[..y]) + row.bytes[..x].count(it => it == 'o'))
      invariant lists_all_before(places, rows, x, y)

      if mark == 'o' { places.extend([u8(x), u8(y)]) }
    }
  }

  places
}

spec fn boulders_in(rows: [Text]) -> Int { rows.sum(row => row.bytes.count(mark => mark == 'o')) }

// It lists just the boulders that come before this square, as the map is read.
spec fn lists_all_before(places: [u8], rows: [Text], next_x: Int, next_y: Int) -> Bool {
  every y in 0..rows.size {
    every x in 0..rows[y].size {
      lists(places, x, y) == (rows[y][x] == 'o' and (y < next_y or y == next_y and x < next_x))
    }
  }
}

// It passes over what no layout would have packed, such as rock beyond the end of a row.
pub fn unpack(bytes: [u8]) -> Layout? {
  [width, height, ferns_x, ferns_y, middle_x, middle_y, side, tail, neck, hind, front, ..] =
    bytes else return none
  rock_end = head_size + row_size * Int(height)
  rock = try bytes.slice(head_size, rock_end)
  Layout.checked(
    try read_rows(width, height, rock, bytes[rock_end..]),
    Cell(ferns_x, ferns_y),
    Cell(middle_x, middle_y),
    try Side.all.get(side),
    try Pose.checked(tail, neck, hind, front),
  )
}

fn read_rows(width: u8, height: u8, rock: [u8], boulders: [u8]) -> List<Text>? {
  claim (result is not none) == (width <= 32 and rock.size >= row_size * height)
  claim if result is some(rows) {
    rows.size == height and every y in 0..height {
      rock.le32(row_size * y) is some(bits) and rows[y] == read_row(width, y, bits, boulders)
    }
  }

  if width > 8 * row_size { return none }
  var rows = List<Text>()
  for y in 0..Int(height) {
    rows.push(read_row(width, y, try rock.le32(row_size * y), boulders))
  }

  rows
}

fn read_row(width: Int, y: Int, bits: u32, boulders: [u8]) -> Text {
  require 0 <= width <= 32
  claim result.size == width
  claim every x in 0..width {
    result[x] == if has_bit32(bits, x) { '#' } else if lists(boulders, x, y) { 'o' } else { '.' }
  }

  var row = ""
  for x in 0..width {
    row.push(if (bits >> x) & 1 == 1 { '#' } else if lists(boulders, x, y) { 'o' } else { '.' })
  }

  row
}

fn lists(boulders: [u8], x: Int, y: Int) -> Bool {
  claim result
    == any i in 0..boulders.size / 2 { boulders[2 * i] == x and boulders[2 * i + 1] == y }

  for i in 0..boulders.size / 2 {
    if boulders[2 * i] == x and boulders[2 * i + 1] == y { return true }
  }

  false
}
