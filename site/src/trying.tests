import test_tabs { css, open_tab, wait }
import ./making { dab, delete_yours, keep_far_ferns, open_draft, start_draft, verdict_in }
import ./reading { all_stored, choose, open_muted, play, text_of, transform_of }

with test_tabs

test "a try has hints and Undo, saves nothing, and leaves the gully's own attempt alone" {
  set_time_limit(120s)
  tab = open_muted()
  play(tab, "x")
  start_draft(tab, "Copy The Brink")
  play(tab, "q")
  before = all_stored(tab)
  tab.click("Try it")
  expect text_of(tab, "h2") == "Trying your draft" and text_of(tab, ".score dd") == "0|2|–"
  play(tab, "x u x r h")
  expect text_of(tab, ".commentary").ends_with("The ferns are 2 wriggles away.")
  play(tab, "q q")
  expect text_of(tab, ".commentary") == "On its feet in 2 wriggles! Nobody can do it in fewer."
  expect tab.count(css(".fronds")) == 0 and all_stored(tab) == before
  tab.press("enter")
  expect verdict_in(tab) == "Par 2"

  tab.click("Try it")
  expect text_of(tab, "#wriggles") == "0"
  choose(tab, 1)
  expect text_of(tab, "h2") == "1. The Brink" and text_of(tab, ".score dd") == "1|3|–"
}

test "a draft with no way home can be tried, but not one with a fault" {
  tab = open_draft("Copy The Brink")
  dab(tab, "Ferns", 16, 9)
  expect tab.is_disabled("Try it")
  dab(tab, "Ferns", 17, 10)
  tab.click("Try it")
  play(tab, "h")
  expect text_of(tab, ".commentary").starts_with("No wriggles can get it to the ferns")
  play(tab, "q q q")
  expect transform_of(tab, ".dinosaur") == "translate(11.500 8.500) rotate(0.0) scale(1 1)"
  expect text_of(tab, ".score dd") == "3|–|–" and tab.count(css(".arrived")) == 0

  // Starting another draft ends the try.
  start_draft(tab, "Copy Backflip")
  expect verdict_in(tab) == "Par 5"
}

test "the picture makes room for an animal that climbs out of the top of the map" {
  tab = open_draft("Blank, 20 by 12")
  for x in 4..10 { dab(tab, "Rock", x, 4) }
  dab(tab, "Animal", 5, 2)
  tab.click("Try it")
  expect tab.attribute(css(".picture"), "viewBox") == "-0.4 -0.6 20.8 12.6"
  play(tab, "q q")
  expect tab.attribute(css(".picture"), "viewBox") == "-0.4 -1.6 20.8 13.6"
}

test "a try goes on when the gully that it was copied from is deleted" {
  set_time_limit(120s)
  tab = open_muted()
  keep_far_ferns(tab)
  start_draft(tab, "Copy your “Far Ferns”")
  tab.click("Try it")
  play(tab, "s")
  delete_yours(tab, "Far Ferns")
  expect text_of(tab, "h2") == "Trying your draft" and text_of(tab, "#wriggles") == "1"
  tab.click("Edit")
  expect text_of(tab, "h2") == "Making a gully" and verdict_in(tab) == "Par 10"
}

test "a reload ends a try in the maker, and a refused link ends it in the usual gully" {
  set_time_limit(120s)
  tab = open_muted()
  play(tab, "x")
  start_draft(tab, "Copy Backflip")
  tab.click("Try it")
  play(tab, "w")
  tab.reload()
  wait(1s)
  expect text_of(tab, "h2") == "Making a gully" and verdict_in(tab) == "Par 5"
  tab.click("Try it")
  expect text_of(tab, "#wriggles") == "0"
  play(tab, "w")
  tab.visit("/#g=")
  wait(1s)
  expect text_of(tab, ".toast").starts_with("That link can't be opened.")
  expect text_of(tab, "h2") == "1. The Brink" and text_of(tab, "#wriggles") == "1"
  start_draft(tab, "Go on with your draft")
  expect verdict_in(tab) == "Par 5"
}

test "after a try, the gully that was being played is opened anew, with another tab's attempt" {
  set_time_limit(120s)
  tab = open_draft("Copy Backflip")
  other = open_tab("/")
  play(other, "x x")
  choose(other, 2)
  tab.click("Try it")
  expect text_of(tab, ".commentary") == "Try your draft. No score is saved."
  choose(tab, 1)
  expect text_of(tab, "#wriggles") == "2" and text_of(open_tab("/"), "h2") == "1. The Brink"
}
