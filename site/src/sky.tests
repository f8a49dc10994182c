import test_tabs { BrowserTab, css }
import ./making { keep_far_ferns, start_draft }
import ./reading { choose, open_gully, open_muted }

with test_tabs

fn has_sky(tab: BrowserTab, hour: Str) -> Bool { tab.count(css(".picture.hour-{hour}")) == 1 }

test "the day wears on from the first gully to the last" {
  set_time_limit(120s)
  tab = open_muted()
  for (first, hour) in [(1, "morning"), (5, "noon"), (9, "evening")] {
    for number in first..first + 4 {
      choose(tab, number)
      expect has_sky(tab, hour)
    }
  }
}

test "it's noon in the maker, in a try and in a made gully" {
  set_time_limit(120s)
  tab = open_gully(12)
  start_draft(tab, "Copy Rockslide")
  expect has_sky(tab, "noon")
  tab.click("Try it")
  expect has_sky(tab, "noon")
  keep_far_ferns(tab)
  expect has_sky(tab, "noon")
}
