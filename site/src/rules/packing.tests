import ./drafting { copy_of, far_ferns, labyrinth, painted }
import ./layout { Terrain, blank_sizes }

test "a copy of any of the twelve, or a blank, is unpacked as it was" {
  layouts =
    List.filled_by(12, i => copy_of(i + 1)) + blank_sizes.map(((w, h)) => Layout.blank(w, h))
  for layout in layouts {
    expect unpack(pack(layout)) == layout
    expect unpack(pack(layout.turned_round())) == layout.turned_round()
  }
}

test "rock or a boulder is unpacked where it was, in any square of the largest map" {
  (blank, terrain) = (Layout.blank(32, 18), each(Terrain.rock, Terrain.boulder))
  for y in 0..18 {
    for x in 0..32 {
      layout = Layout {
        ..painted(blank, x, y, terrain),
        ferns: Cell(x, y),
        middle: Cell(31 - x, y),
      }

      expect unpack(pack(layout)) == layout
    }
  }
}

test "the largest map, with six boulders, takes 95 bytes" {
  layout = labyrinth()
  expect pack(layout).size == 95 and unpack(pack(layout)) == layout
}

test "bytes are refused if they hold what the maker couldn't have drawn" {
  var bytes = pack(far_ferns())
  expect bytes[..head_size] == [20, 12, 15, 9, 3, 4, 1, 8, 0, 2, 0]

  // These are a size, then a place off the map, no facing, and a pose that it can't rest in.
  (at, byte) = each(
    (0, 0),
    (0, 21),
    (0, 255),
    (1, 0),
    (1, 10),
    (1, 255),
    (2, 20),
    (3, 12),
    (4, 20),
    (5, 12),
    (6, 2),
    (7, 7),
    (7, 10),
    (8, 6),
    (9, 0),
    (9, 4),
    (10, 4),
  )

  bytes[at] = u8(byte)
  expect unpack(bytes) is none
}

test "a seventh boulder is refused" {
  six = pack(far_ferns()) + [0, 0, 1, 0, 2, 0, 3, 0, 4, 0]
  expect unpack(six)?.ground().boulders.size == 6 and unpack(six + [5, 0]) is none
}

test "no bytes make it panic" (changes: List<(u8, u8)>, size: u8) {
  var bytes = pack(labyrinth())
  for (at, byte) in changes { bytes[Int(at) % bytes.size] = byte }
  _ = unpack(bytes)
  _ = unpack(bytes.first_items(size))
}
