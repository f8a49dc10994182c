// "Copy link" shows the link and its answer, wherever the list has been scrolled to.
import test_tabs { BoundingBox, BrowserTab, css, wait }
import ./making { keep_far_ferns, keep_nearer_brink }
import ./reading { all_stored, box_of, is_within, open_muted, text_of }
import ./rules/design { Design }
import ./rules/drafting { roomy_brink }

with test_tabs

// Scrolls the list until the button is just above its bottom edge, and presses it there.
fn press_at_the_edge(tab: BrowserTab, label: Str) {
  (list, button) = (box_of(tab, ".popup"), tab.bounding_box(label))
  tab.scroll_by(css(".popup"), 0.0, bottom_of(button) - bottom_of(list) + 2.0)
  wait(1s)
  expect 0.0 <= bottom_of(list) - bottom_of(tab.bounding_box(label)) < 4.0
  tab.click(label)
  wait(1s)
}

test "Copy link brings its answer and the link into view, each time, and saves nothing" {
  set_time_limit(120s)
  width = each(1280, 390)
  tab = open_muted()
  tab.set_frame_rate(10)
  tab.resize(width, 800)
  keep_far_ferns(tab)
  tab.press("s")
  tab.click("Gullies")
  wait(1s)
  before = (all_stored(tab), tab.stored_keys(:session))
  for _ in 0..2 {
    press_at_the_edge(tab, "Copy the link to Far Ferns")
    expect text_of(tab, ".chores small") == "Copied."
    expect shows_link_to(tab, "Far Ferns", width)
  }

  expect (all_stored(tab), tab.stored_keys(:session)) == before
}

test "of several gullies, it's the one whose link was copied that comes into view" {
  set_time_limit(120s)
  tab = open_muted()
  tab.set_frame_rate(10)
  tab.resize(320, 800)
  keep_far_ferns(tab)
  keep_nearer_brink(tab, "Nearer")
  tab.visit("/#" + Design { name: "Roomy", layout: roomy_brink() }.to_link())
  wait(1s)
  tab.click("Gullies")
  wait(1s)
  for name in ["Far Ferns", "Roomy", "Nearer"] {
    press_at_the_edge(tab, "Copy the link to {name}")
    expect shows_link_to(tab, name, 320)
  }
}

// The link's box and the words above it are wholly in the list, and in the window.
fn shows_link_to(tab: BrowserTab, name: Str, width: Int) -> Bool {
  (list, window) =
    (box_of(tab, ".popup"), BoundingBox { x: 0.0, y: 0.0, width: F64(width), height: 800.0 })
  field = "[aria-label='Link to {name}']"
  [box_of(tab, field), box_of(tab, "[role=status]:has(+ {field})")].all(
    box => is_within(box, list) and is_within(box, window)
  )
}

fn bottom_of(box: BoundingBox) -> F64 { box.y + box.height }
