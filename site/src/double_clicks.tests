// A card goes at its first click, and leaves the second to whatever was under it.
import json
import test_tabs { becomes_true }
import ./gullies
import ./making { verdict_in }
import ./reading { open_muted }
import ./rules/drafting { copy_of }

with test_tabs

test "a double click on each Copy card gives an exact copy" {
  set_time_limit(300s)
  tab = open_muted()
  tab.resize(1280, 800)
  for index, gully in gullies.all {
    tab.click("Gullies")
    tab.click("Make a gully")

    // Asking for a box moves the test to Chromium, where a click lands on whatever is at its point.
    _ = tab.bounding_box("Copy {gully.name}")
    tab.double_click("Copy {gully.name}")
    expect tab.stored(:local, "draft")?.contains(json.encode(copy_of(index + 1))) == true
    expect becomes_true(10s, () => verdict_in(tab) == "Par {gully.par()}")
  }
}
