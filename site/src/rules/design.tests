import ../gullies
import ./drafting { copy_of, far_ferns, nearer_brink, painted, verdict_on }
import ./grid { Cell }
import ./gully { Gully }

test "a name has 1 to 30 characters, on one line" {
  expect ["a", " a ", "é".repeat(30), "🦕".repeat(30)].all(name => Name.of(name) == name)
  expect ["", "  ", "a".repeat(31), "a\nb", "a\rb"].all(name => Name.of(name) is none)
}

test "a made gully's key depends on all that was drawn, and not on its name" {
  :par(solved) = verdict_on(copy_of(1)) else panic("it has no par")
  (same, other) = (Gully.made("The Brink", solved), Gully.made("Another", solved))
  expect same.key() == other.key() and same.par() == 3
  expect gullies.all.all(gully => gully.key() == gully.name and not gully.key().starts_with("\{"))

  brink = copy_of(1)
  layouts = [
    brink, nearer_brink(), far_ferns(), brink.turned_round(), painted(brink, 0, 0, :rock),
    painted(brink, 17, 10, :boulder), Layout { ..brink, ferns: Cell(15, 10) },
    Layout { ..brink, middle: Cell(4, 3) },
  ]

  expect Set.of(layouts.map(layout => layout.key())).size == layouts.size
}

test "a link reads back, and is refused if it's cut off anywhere" {
  // These end at each of the three places in a group of base 64.
  design = Design {
    name: each("Far Ferns", "Far Ferns!", "Rock & <b>roll</b> #1? é🦕"),
    layout: far_ferns(),
  }

  link = design.to_link()
  expect read_link(link) == design
  for size in 0..link.size { expect read_link(link[..size]) is none }
}

test "a link is refused if it holds what the maker couldn't have drawn" {
  text = json.encode(Design { name: "Far Ferns", layout: far_ferns() })
  sky = `"...................."`
  (from, to) = each(
    (".######.o......", ".######.ooooooo"),
    ("o.....", "x....."),
    ("o.....", "o...."),
    ("[" + sky + ",", "[" + sky + "," + sky + ","),
    (`"x":15`, `"x":20`),
    (`"x":3`, `"x":-1`),
    (`"tail":8`, `"tail":7`),
    (`"tail":8`, `"tail":10`),
    (`"hind_leg":2`, `"hind_leg":0`),
    ("Far Ferns", ""),
    ("Far Ferns", "a".repeat(31)),
    ("Far Ferns", `Far\nFerns`),
  )

  expect text.contains(from)
  expect read_link(link_prefix + codec.base64_url(text.replace(from, to))) is none
}

// If this changed, players would lose their made gullies.
test "a key is spelled as it always has been" {
  rows = List.filled(12, `"...................."`).join(",")
  expect Layout.blank(20, 12).key()
    == `{"rows":[`
      + rows
      + `],"ferns":{"x":17,"y":11},"middle":{"x":5,"y":10},"facing":"right",`
      + `"pose":{"tail":4,"neck":2,"hind_leg":2,"front_leg":2}}`
}
