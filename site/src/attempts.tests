import test_tabs { BrowserTab, css, open_tab, wait }
import ./reading { choose, has_boulders, open_gully, open_muted, play, text_of, transform_of }

with test_tabs

const on_its_back = "translate(7.500 3.500) rotate(180.0) scale(1 1)"
const on_its_tail_end = "translate(8.500 5.500) rotate(270.0) scale(1 1)"

test "an attempt outlasts a visit to another gully and a reload, with its boulders and its Undo" {
  set_time_limit(120s)
  tab = open_gully(12)
  play(tab, "q s x s q q a x q")
  choose(tab, 1)
  tab.reload()
  choose(tab, 12)
  expect text_of(tab, "#wriggles") == "9"
  expect text_of(tab, "#margin") == "Balance: 0.39 squares inside the right edge"
  expect has_boulders(tab, ["12.500 16.500", "21.500 16.500", "22.500 16.500"])
  play(tab, "u")
  expect text_of(tab, "#wriggles") == "8"
  expect text_of(tab, "#margin") == "Balance: 0.29 squares inside the right edge"
  expect has_boulders(tab, ["12.500 16.500", "17.500 13.500", "19.500 15.500"])
}

test "a wriggle that's still tumbling is kept, and so is a Restart, but not an arrival" {
  tab = open_muted()
  tab.press("q")
  tab.press("q")
  wait(600ms)
  expect transform_of(tab, ".dinosaur") != on_its_tail_end
  tab.reload()
  always(() => transform_of(tab, ".dinosaur") == on_its_tail_end, () => wait(2s))
  expect text_of(tab, "#wriggles") == "2" and tab.count(css(".dust")) == 0

  play(tab, "r")
  tab.reload()
  expect text_of(tab, "#wriggles") == "0" and transform_of(tab, ".dinosaur") == on_its_back
  play(tab, "u")
  expect text_of(tab, "#wriggles") == "2"
  play(tab, "q")
  expect text_of(tab, "#wriggles") == "3" and tab.count(css(".earned")) == 3

  tab.reload()
  expect transform_of(tab, ".dinosaur") == on_its_back and text_of(tab, ".score dd") == "0|3|3"
  expect tab.is_disabled("Undo")
}
