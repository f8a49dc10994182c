import test_tabs { BrowserTab, css, wait }
import ./reading { open_gully, open_muted, play }

with test_tabs

fn has_marks(tab: BrowserTab, cells: [Str]) -> Bool {
  tab.count(css(".obstacle")) == cells.size
    and cells.all(cell => tab.count(css(`.obstacle[transform="translate(` + cell + `)"]`)) == 1)
}

test "the cliff that wedges it is marked, even after a reload, until that's undone" {
  tab = open_muted()
  play(tab, "q a")
  expect has_marks(tab, ["7 6", "7 7", "7 8"])
  tab.reload()
  expect has_marks(tab, ["7 6", "7 7", "7 8"])
  play(tab, "u")
  expect has_marks(tab, [])
}

test "a boulder that holds up a lean is marked, and not the rock under it" {
  tab = open_gully(11)
  play(tab, "s")
  expect has_marks(tab, ["17 9"])
}

test "the one square that stops it in Head over Heels is marked" {
  tab = open_gully(6)
  play(tab, "w w w z s x q")
  expect has_marks(tab, ["12 13"])
}

test "a cross on the wall at either side of the gully is in view on a phone" {
  set_time_limit(120s)
  (number, keys) = each((5, "w q z z z w q a"), (9, "w s q a z z w s q q z x"))
  tab = open_gully(number)
  tab.resize(390, 700)
  tab.set_frame_rate(10)
  play(tab, keys)
  expect tab.bounding_boxes(css(".cross")).all(box => 0.0 <= box.x and box.x + box.width <= 390.0)
}

test "the marks wait until it's at rest, and go as soon as it moves" {
  tab = open_gully(11)
  tab.press("s")
  always(() => has_marks(tab, []), () => wait(200ms))
  wait(6s)
  expect has_marks(tab, ["17 9"])
  tab.press("z")
  expect has_marks(tab, [])
}

test "the balance point is drawn over the marks, and the help explains them" {
  tab = open_muted()
  play(tab, "q a")
  expect tab.count(css(".obstacle ~ .balance-point")) == 1
  expect tab.count(css(".balance-point ~ .obstacle")) == 0
  tab.click("Help")
  expect tab.has_text(css("dialog"), "Crossed boxes show what stops it.")
}
