// A layout in as few bytes as a link needs. Links that have been sent depend on this order:
//
// - Eleven bytes for the size, the ferns, the animal's place, its facing and its pose.
// - Four bytes for each row, with a bit for each square of rock, from the lowest bit of the first.
// - Two bytes for each boulder, its column and its row, in the order that the map is read.
import ./grid { Cell, Side }
import ./layout { Layout }
import ./pose { Pose }

const head_size = 11
const row_size = 4

pub fn pack(layout: Layout) -> List<u8> {
  head_of(layout) + rock_of(layout.rows) + boulders_of(layout.rows)
}

fn head_of(layout: Layout) -> List<u8> {
  (ferns, middle, pose) = (layout.ferns, layout.middle, layout.pose)
  [
    u8(layout.width()), u8(layout.height()), u8(ferns.x), u8(ferns.y), u8(middle.x), u8(middle.y),
    u8(Int(layout.facing)), u8(pose.tail), u8(pose.neck), u8(pose.hind_leg), u8(pose.front_leg),
  ]
}

fn rock_of(rows: [Text]) -> List<u8> {
  var rock = List<u8>()
  for row in rows { rock.put_le32(rock_bits(row)) }
  rock
}

fn rock_bits(row: Str) -> u32 {
  var bits: u32 = 0
  for x, mark in row.bytes {
    if mark == '#' { bits |= u32(1) << x }
  }

  bits
}

fn boulders_of(rows: [Text]) -> List<u8> {
  var places = List<u8>()
  for y, row in rows {
    for x, mark in row.bytes {
      if mark == 'o' { places.extend([u8(x), u8(y)]) }
    }
  }

  places
}

// It passes over what no layout would have packed, such as rock beyond the end of a row.
pub fn unpack(bytes: [u8]) -> Layout? {
  [width, height, ferns_x, ferns_y, middle_x, middle_y, side, tail, neck, hind, front, ..] =
    bytes else return none
  rock_end = head_size + row_size * Int(height)
  rock = try bytes.slice(head_size, rock_end)
  Layout.checked(
    try read_rows(width, height, rock, bytes[rock_end..]),
    Cell(ferns_x, ferns_y),
    Cell(middle_x, middle_y),
    try Side.all.get(side),
    try Pose.checked(tail, neck, hind, front),
  )
}

fn read_rows(width: Int, height: Int, rock: [u8], boulders: [u8]) -> List<Text>? {
  if width > 8 * row_size { return none }
  var rows = List<Text>()
  for y in 0..height {
    rows.push(read_row(width, y, try rock.le32(row_size * y), boulders))
  }

  rows
}

fn read_row(width: Int, y: Int, bits: u32, boulders: [u8]) -> Text {
  var row = ""
  for x in 0..width {
    row.push(if (bits >> x) & 1 == 1 { '#' } else if lists(boulders, x, y) { 'o' } else { '.' })
  }

  row
}

fn lists(boulders: [u8], x: Int, y: Int) -> Bool {
  for i in 0..boulders.size / 2 {
    if boulders[2 * i] == x and boulders[2 * i + 1] == y { return true }
  }

  false
}
