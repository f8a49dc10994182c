import ../gullies
import ./drafting {
  copy_of, far_ferns, is_short, labyrinth, long_link, nearer_brink, painted, verdict_on,
}
import ./grid { Cell }
import ./gully { Gully }
import ./layout { Terrain, blank_sizes }
import ./pose { Move }

test "a name has 1 to 30 characters, on one line" {
  expect ["a", " a ", "é".repeat(30), "🦕".repeat(30)].all(name => Name.of(name) == name)
  expect ["", "  ", "a".repeat(31), "a\nb", "a\rb"].all(name => Name.of(name) is none)
}

test "a made gully's key depends on all that was drawn, and not on its name" {
  :par(solved) = verdict_on(copy_of(1)) else panic("it has no par")
  (same, other) = (Gully.made("The Brink", solved), Gully.made("Another", solved))
  expect same.key() == other.key() and same.par() == 3
  expect gullies.all.all(gully => gully.key() == gully.name and not gully.key().starts_with("\{"))

  brink = copy_of(1)
  layouts = [
    brink, nearer_brink(), far_ferns(), brink.turned_round(), painted(brink, 0, 0, :rock),
    painted(brink, 17, 10, :boulder), Layout { ..brink, ferns: Cell(15, 10) },
    Layout { ..brink, middle: Cell(4, 3) },
  ]

  expect Set.of(layouts.map(layout => layout.key())).size == layouts.size
}

test "a link reads back, and is refused if it's cut off anywhere" {
  // These end at each of the three places in a group of base 64.
  design = Design {
    name: each("Far Ferns", "Far Ferns!", "Rock & <b>roll</b> #1? é🦕"),
    layout: far_ferns(),
  }

  link = design.to_link()
  expect read_link(link) == design
  for size in 0..link.size { expect read_link(link[..size]) is none }
}

test "a copy of any of the twelve, under its own name, has a link of at most 160 characters" {
  number = each(1..=12)
  name = Name.of(gullies.all[number - 1].name) else panic("that isn't a name")
  design = Design { name, layout: copy_of(number) }
  expect is_short(design.to_link(), 160) and read_link(design.to_link()) == design
}

test "the largest map, with six boulders and the longest name, has a link of at most 300" {
  name = Name.of("🦕".repeat(30)) else panic("that isn't a name")
  design = Design { name, layout: labyrinth() }
  expect is_short(design.to_link(), 300) and read_link(design.to_link()) == design
}

test "any layout and name have a short link that reads back" (
  start: u8,
  dabs: List<(u8, u8, Terrain)>,
  places: [u8; 4],
  moves: List<Move>,
  letters: List<Char>,
) {
  starts = List.filled_by(12, i => copy_of(i + 1)) + blank_sizes.map(((w, h)) => Layout.blank(w, h))
  var layout = starts[Int(start) % starts.size]
  for (x, y, terrain) in dabs {
    layout = layout.painted(wrapped(layout, x, y), terrain) else continue
  }

  for move in moves {
    layout = layout.posed(move) catch _ { layout.turned_round() }
  }

  layout.ferns = wrapped(layout, places[0], places[1])
  layout.middle = wrapped(layout, places[2], places[3])
  name = Name.of(letters.first_items(30).map(letter => "{letter}").join("")) else "Any"
  design = Design { name, layout }
  expect is_short(design.to_link(), 300) and read_link(design.to_link()) == design
}

fn wrapped(layout: Layout, x: u8, y: u8) -> Cell {
  Cell(Int(x) % layout.width(), Int(y) % layout.height())
}

test "a link is refused if a character is changed, dropped or added anywhere" {
  link = Design { name: "Far Ferns", layout: far_ferns() }.to_link()
  other = each("", "A", "B", "f", "_", "=", "é")
  for at in 0..=link.size {
    added = "{link[..at]}{other}{link[at..]}"
    changed = "{link[..at]}{other}{link[min(at + 1, link.size)..]}"
    expect [added, changed].all(text => text == link or read_link(text) is none)
  }
}

// It has the right check, whatever it holds.
fn forged(name: [u8], layout: [u8]) -> Text {
  bytes = concat([[u8(name.size)], name, layout])
  link_prefix + codec.base64_url(bytes) + check_of(bytes)
}

test "a forged link is refused, unless it's just what the page would give" {
  packed = pack(far_ferns())
  expect read_link(forged("Far Ferns", packed))?.layout == far_ferns()
  for name in ["", "  ", "a".repeat(31), "Far\nFerns"] {
    expect read_link(forged(name, packed)) is none
  }

  expect read_link(forged([0xff], packed)) is none

  // These add a stray byte, and a boulder that's off the map, in rock, or there already.
  extras: List<List<u8>> = [[0], [20, 0], [0, 11], [8, 9]]
  for extra in extras {
    expect read_link(forged("Far Ferns", packed + extra)) is none
  }
}

// If this changed, links that have been sent would stop working.
test "a link is spelled as it always has been" {
  expect Design { name: "Far Ferns", layout: far_ferns() }.to_link()
    == "g=CUZhciBGZXJucxQMDwkDBAEIAAIAAAAAAAAAAAAAAAAAAAAAAAAA"
      + "AAAAAAgAGAAIABgADAAcAAwAfgAOAP_jDwD__w8ACAk=e29b6274"
}

test "a long link reads back, and is refused if it's cut off anywhere" {
  expect read_link(long_link) == Design { name: "Far Ferns", layout: far_ferns() }
  for size in 0..long_link.size { expect read_link(long_link[..size]) is none }
}

test "a long link is refused if it holds what the maker couldn't have drawn" {
  text = json.encode(Design { name: "Far Ferns", layout: far_ferns() })
  sky = `"...................."`
  (from, to) = each(
    (".######.o......", ".######.ooooooo"),
    ("o.....", "x....."),
    ("o.....", "o...."),
    ("[" + sky + ",", "[" + sky + "," + sky + ","),
    (`"x":15`, `"x":20`),
    (`"x":3`, `"x":-1`),
    (`"tail":8`, `"tail":7`),
    (`"tail":8`, `"tail":10`),
    (`"hind_leg":2`, `"hind_leg":0`),
    ("Far Ferns", ""),
    ("Far Ferns", "a".repeat(31)),
    ("Far Ferns", `Far\nFerns`),
  )

  expect text.contains(from)
  expect read_link(long_link_prefix + codec.base64_url(text.replace(from, to))) is none
}

// If this changed, players would lose their made gullies.
test "a key is spelled as it always has been" {
  rows = List.filled(12, `"...................."`).join(",")
  expect Layout.blank(20, 12).key()
    == `{"rows":[`
      + rows
      + `],"ferns":{"x":17,"y":11},"middle":{"x":5,"y":10},"facing":"right",`
      + `"pose":{"tail":4,"neck":2,"hind_leg":2,"front_leg":2}}`
}
