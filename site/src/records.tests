import test_tabs { css, open_tab, wait }
import ./exploring { control_for }
import ./reading { card_of, choose, open_gully, open_muted, play, text_of, transform_of }

with test_tabs

test "arriving in the fewest wriggles earns three fronds, and leads to the next gully" {
  tab = open_muted()
  play(tab, "q q")
  tab.press("q")
  expect not tab.is_visible("Next gully")
  wait(6s)
  expect text_of(tab, ".commentary") == "On its feet in 3 wriggles! Nobody can do it in fewer."
  expect transform_of(tab, ".dinosaur") == "translate(11.500 8.500) rotate(0.0) scale(1 1)"
  expect tab.count(css(".earned")) == 3 and text_of(tab, ".score dd") == "3|3|3"

  play(tab, "x")
  expect text_of(tab, "#wriggles") == "3"
  tab.press("enter")
  expect text_of(tab, "h2") == "2. By a Hair" and text_of(tab, ".score dd") == "0|4|–"
  expect tab.is_disabled("Undo")
}

test "after the last gully, the next is the first that's unsolved" {
  set_time_limit(120s)
  tab = open_muted()
  tab.set_frame_rate(10)
  play(tab, "q q q")
  choose(tab, 12)
  play(tab, "q s x s q q a x q w z x q w z")
  tab.click("Next gully")
  expect text_of(tab, "h2") == "2. By a Hair"
}

test "only a better score replaces the best, and it outlasts a reload" {
  tab = open_muted()
  play(tab, "x x x x q q q")
  expect text_of(tab, ".commentary") == "On its feet in 7 wriggles! It can be done in 3."
  expect tab.count(css(".earned")) == 1
  play(tab, "r x x q q q r x x x x q q q")
  tab.click("Next gully")
  tab.reload()
  expect text_of(tab, "h2") == "2. By a Hair"
  tab.click("Gullies")
  expect tab.texts(css("li small"))[..2] == ["Par 3, best 5", "Par 4"]
  expect text_of(tab, "#total") == "2 of 36 fronds" and tab.count(css(".earned")) == 2
}

test "two tabs keep each other's scores" {
  set_time_limit(120s)
  first = open_muted()
  second = open_gully(2)
  play(second, "w w x")
  play(first, "q q q")
  play(second, "s")
  first.click("Gullies")
  expect text_of(first, "#total") == "6 of 36 fronds"
}

test "the list holds the keys while it's open, and picking the same gully loses nothing" {
  tab = open_muted()
  play(tab, "q")
  tab.click("Gullies")
  play(tab, "q")
  tab.click(card_of(1))
  expect text_of(tab, "#wriggles") == "1"
}

test "another gully can be opened in the middle of a tumble, and its boulder knocked" {
  tab = open_muted()
  tab.press("q")
  tab.press("q")
  wait(500ms)
  choose(tab, 3)
  wait(2s)
  expect transform_of(tab, ".dinosaur") == "translate(5.500 4.500) rotate(180.0) scale(1 1)"
  expect transform_of(tab, ".boulder") == "translate(8.500 9.500)"
  play(tab, "q s x s")
  expect transform_of(tab, ".boulder") == "translate(12.500 10.500)"
  play(tab, "u")
  expect transform_of(tab, ".boulder") == "translate(8.500 9.500)"
}

test "every gully's solution works at the keyboard" {
  set_time_limit(300s)
  tab = open_muted()
  tab.set_frame_rate(10)
  for gully in gullies.all {
    for move in gully.solution { play(tab, control_for(move).keys) }
    tab.press("enter")
  }

  expect text_of(tab, "#total") == "36 of 36 fronds"
}
