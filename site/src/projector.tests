import test_tabs { css, open_tab, wait }
import ./reading { open_muted, text_of, transform_of }

with test_tabs

test "a tumble passes through the angles between, with the balance point always marked" {
  tab = open_muted()
  var seen = Set<Text?>()
  tab.press("q")
  tab.press("q")
  for _ in 0..30 {
    always(() => tab.count(css(".balance-point")) == 1, () => wait(50ms))
    seen.add(transform_of(tab, ".dinosaur"))
  }

  expect seen.size > 10
  expect transform_of(tab, ".dinosaur") == "translate(8.500 5.500) rotate(270.0) scale(1 1)"
}

test "quick presses all count, except during a roll" {
  tab = open_muted()
  for key in ["x", "q", "q", "x", "w"] { tab.press(key) }
  wait(5s)
  expect text_of(tab, "#wriggles") == "3"
}

test "Undo or Restart in the middle of a tumble stops it" {
  tab = open_muted()
  start = transform_of(tab, ".dinosaur")
  tab.press("q")
  tab.press("q")
  wait(700ms)
  expect transform_of(tab, ".dinosaur") != start
  (button, arrows) = each(("Undo", 6), ("Restart", 4))
  tab.click(button)
  always(() => transform_of(tab, ".dinosaur") == start, () => wait(2s))
  expect tab.count(css(".handle")) == arrows
}

test "a landing raises dust where it hits, and a plain swing raises none" {
  tab = open_muted()
  reading.play(tab, "q")
  expect tab.count(css(".dust")) == 0

  // Its shell lands on one step, and its club on the next.
  reading.play(tab, "q")
  expect tab.count(css(".dust")) == 2
}

test "a gully can be played with sound, which can then be turned off for good" {
  tab = open_tab("/")
  expect tab.attribute("Sound", "aria-pressed") == "true"
  reading.play(tab, "q q q")
  tab.click("Sound")
  tab.reload()
  expect tab.attribute("Sound", "aria-pressed") == "false"
}
