// The browser keeps one draft, which all its tabs share.
import test_tabs { css, open_tab }
import ./making { dab, open_draft, start_draft }
import ./reading { choose, open_muted, rock_in }

with test_tabs

const go_on = "Go on with your draft"

test "a second tab offers the first's draft, and Undo brings it back from a new one" {
  set_time_limit(120s)
  (first, second) = (open_muted(), open_tab("/"))
  start_draft(first, "Blank, 20 by 12")
  first.type("Name", "Mine")
  for x in 1..=3 { dab(first, "Rock", x, 3) }

  second.click("Gullies")
  second.click("Make a gully")
  expect second.is_visible(go_on) and second.is_visible("Mine")
  second.click("Blank, 32 by 18")
  second.click("Undo")
  first.reload()
  for tab in [first, second] {
    expect tab.attribute(css("#easel"), "viewBox") == "-0.4 -0.6 20.8 12.6"
    expect rock_in(tab, 20, 12) == [(1, 3), (2, 3), (3, 3)]
  }
}

test "a tab that knew an earlier state of the draft goes on from the latest" {
  set_time_limit(120s)
  first = open_draft("Blank, 20 by 12")
  dab(first, "Rock", 1, 3)
  choose(first, 1)
  second = open_tab("/")
  start_draft(first, go_on)
  for x in 2..=4 { dab(first, "Rock", x, 3) }
  first.type("Name", "Later")
  start_draft(second, go_on)
  dab(second, "Rock", 1, 1)
  first.reload()
  expect rock_in(first, 20, 12) == [(1, 1), (1, 3), (2, 3), (3, 3), (4, 3)]
  expect first.value("Name") == "Later"
}
