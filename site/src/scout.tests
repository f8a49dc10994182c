import test_tabs { css, open_tab, wait }
import ./reading { open_gully, open_muted, play, text_of }

with test_tabs

test "a hint names the next wriggle, marks its button and arrow, and goes once it's used" {
  tab = open_muted()
  play(tab, "w h")
  expect text_of(tab, ".commentary")
    == "Swing the tail toward the back. The ferns are 3 wriggles away."
  expect tab.attribute(css("button.hinted"), "aria-label") == "Swing the tail toward the back"
  expect tab.count(css(".hinted.handle-tail_to_back")) == 1
  play(tab, "q")
  expect tab.count(css(".hinted")) == 0
  play(tab, "u")
  expect tab.count(css(".hinted")) == 0
}

test "hints lead home from a position that isn't on the gully's own solution" {
  tab = open_muted()
  play(tab, "x a q q")
  for _ in 0..12 {
    if tab.is_visible("Next gully") { break }
    play(tab, "h")
    tab.click(css("button.hinted"))
    wait(6s)
  }

  expect tab.is_visible("Next gully")
}

test "a dead end is announced, until it's undone" {
  tab = open_gully(4)
  play(tab, "w z w q q q q z x")
  expect text_of(tab, ".commentary").starts_with("It's stuck!")
  play(tab, "h")
  expect tab.count(css(".hinted")) == 0 and text_of(tab, ".primary") == "Undo"
  play(tab, "u")
  expect not text_of(tab, ".commentary").starts_with("It's stuck!")
}

test "a way home that's longer than any par isn't taken for a dead end" {
  tab = open_gully(12)
  play(tab, "q q q h")
  expect text_of(tab, ".commentary").ends_with("The ferns are 16 wriggles away.")
}

test "what was found for one position is never shown for the next, even for a moment" {
  tab = open_gully(4)
  play(tab, "w z w q q q q z x")
  expect text_of(tab, ".commentary").starts_with("It's stuck!")
  always(
    () => text_of(tab, ".commentary").starts_with("It's stuck!")
      == (text_of(tab, "#wriggles") != "0"),
    () => play(tab, "r"),
  )
}
