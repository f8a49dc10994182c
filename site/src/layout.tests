import test_tabs { css }
import ./reading { open_muted, play }

with test_tabs

test "on a phone that's held sideways, the result doesn't hide the balance point" {
  tab = open_muted()
  tab.resize(667, 375)
  tab.set_frame_rate(10)
  play(tab, "q q q")
  expect not tab.bounding_box(css(".caption")).overlaps(tab.bounding_box(css(".balance-point")))
}
