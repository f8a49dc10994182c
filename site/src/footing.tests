import test_tabs { css }
import ./reading { open_gully, play, text_of }

with test_tabs

test "when it looks home, the caption names the foot that has nothing under it" {
  tab = open_gully(6)
  play(tab, "w s a s a z x x z z z x")
  expect text_of(tab, ".commentary") == "Nearly home, but the front foot has nothing under it."
  play(tab, "h")
  expect text_of(tab, ".commentary").ends_with("away.") and tab.count(css("button.hinted")) == 1
}

test "a foot that's in the air far from the ferns leaves the opening advice" {
  tab = open_gully(12)
  play(tab, "q s x s")
  expect text_of(tab, ".commentary") == "Three boulders, and everything that you've learned."
}
