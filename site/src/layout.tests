import test_tabs { BoundingBox, BrowserTab, css, wait }
import ./making { dab, keep_far_ferns, keep_nearer_brink, open_draft }
import ./reading { all_stored, open_gully, open_muted, play, text_of }
import ./rules/design { Design }
import ./rules/drafting { roomy_brink }

with test_tabs

test "on a phone that's held sideways, the result doesn't hide the balance point" {
  tab = open_muted()
  tab.resize(667, 375)
  tab.set_frame_rate(10)
  play(tab, "q q q")
  expect not tab.bounding_box(css(".caption")).overlaps(tab.bounding_box(css(".balance-point")))
}

const windows = [
  (320, 568), (390, 700), (568, 320), (667, 375), (780, 370), (700, 600), (820, 1100), (1280, 800),
]

test "in any window, each kind of caption can be read in full, and leaves the picture in view" {
  set_time_limit(120s)
  (number, keys, opening) = each(
    (8, "", "There isn't much height"),
    (1, "z", "The tail is in the way"),
    (12, "h", "Swing the tail"),
    (10, "w s z q", "Its weight is past"),
    (6, "w s a s a z x x z z z x", "Nearly home"),
    (4, "w z w q q q q z x", "It's stuck!"),
    (1, "q q q", "On its feet"),
  )

  tab = open_gully(number)
  tab.set_frame_rate(10)
  play(tab, keys)
  expect text_of(tab, ".commentary").starts_with(opening)
  for (width, height) in windows {
    tab.resize(width, height)
    (main, picture) = (box_of(tab, "main"), box_of(tab, ".viewfinder"))
    expect is_within(box_of(tab, ".picture"), picture)
    expect not box_of(tab, ".caption").overlaps(picture)
    expect tab.bounding_boxes(css(".caption > *")).all(part => is_within(part, main))
    expect is_within(box_of(tab, ".balance-point"), picture) and is_within(picture, main)
    expect picture.height >= main.height / 2.0
  }
}

test "zoomed in on a phone, Rockslide's squares are 24 pixels wide, and the animal is followed" {
  set_time_limit(300s)
  tab = open_gully(12)
  tab.resize(390, 800)
  tab.set_frame_rate(10)
  expect square_width(tab) < 13.0
  tab.click("Zoom in")
  expect square_width(tab) >= 24.0
  always(
    () => is_within(box_of(tab, ".balance-point"), box_of(tab, ".zoomable-frame")),
    () => play(tab, "q s x s q q a x q w z x q w z"),
  )

  expect text_of(tab, ".commentary").starts_with("On its feet in 15")
}

test "at any zoom, in a wide window or a tall one, the balance point is in view" {
  set_time_limit(120s)
  (number, (width, height)) = (each(2, 12), each((780, 370), (320, 568)))
  tab = open_gully(number)
  tab.resize(width, height)
  for _ in 0..3 {
    tab.click("Zoom in")
    expect is_within(box_of(tab, ".balance-point"), box_of(tab, ".zoomable-frame"))
  }

  expect square_width(tab) >= 24.0
}

test "two quick presses of an arrow wriggle, and don't zoom" {
  tab = open_muted()
  before = square_width(tab)
  tab.double_click(css(".handle-front_leg"))
  expect text_of(tab, "#wriggles") == "1" and square_width(tab) == before
}

test "in any window, the maker fits, and its longest verdict leaves the picture in view" {
  set_time_limit(120s)
  tab = open_draft("Copy The Brink")
  dab(tab, "Rock", 6, 3)
  for (width, height) in windows {
    tab.resize(width, height)
    expect not tab.overflows_horizontally(css("html"))
    expect is_within(box_of(tab, ".picture"), box_of(tab, "main"))
    for cover in [".caption", ".zoomable-buttons"] {
      expect not box_of(tab, cover).overlaps(box_of(tab, ".picture"))
    }
  }
}

// Scrolls the list until the button is just above its bottom edge, and presses it there.
fn press_at_the_edge(tab: BrowserTab, label: Str) {
  (list, button) = (box_of(tab, ".popup"), tab.bounding_box(label))
  tab.scroll_by(css(".popup"), 0.0, bottom_of(button) - bottom_of(list) + 2.0)
  wait(1s)
  expect 0.0 <= bottom_of(list) - bottom_of(tab.bounding_box(label)) < 4.0
  tab.click(label)
  wait(1s)
}

test "Copy link brings its answer and the link into view, each time, and saves nothing" {
  set_time_limit(120s)
  width = each(1280, 390)
  tab = open_muted()
  tab.set_frame_rate(10)
  tab.resize(width, 800)
  keep_far_ferns(tab)
  tab.press("s")
  tab.click("Gullies")
  wait(1s)
  before = (all_stored(tab), tab.stored_keys(:session))
  for _ in 0..2 {
    press_at_the_edge(tab, "Copy the link to Far Ferns")
    expect text_of(tab, ".chores small") == "Copied."
    expect shows_link_to(tab, "Far Ferns", width)
  }

  expect (all_stored(tab), tab.stored_keys(:session)) == before
}

test "of several gullies, it's the one whose link was copied that comes into view" {
  set_time_limit(120s)
  tab = open_muted()
  tab.set_frame_rate(10)
  tab.resize(320, 800)
  keep_far_ferns(tab)
  keep_nearer_brink(tab, "Nearer")
  tab.visit("/#" + Design { name: "Roomy", layout: roomy_brink() }.to_link())
  wait(1s)
  tab.click("Gullies")
  wait(1s)
  for name in ["Far Ferns", "Roomy", "Nearer"] {
    press_at_the_edge(tab, "Copy the link to {name}")
    expect shows_link_to(tab, name, 320)
  }
}

// The link's box and the words above it are wholly in the list, and in the window.
fn shows_link_to(tab: BrowserTab, name: Str, width: Int) -> Bool {
  (list, window) =
    (box_of(tab, ".popup"), BoundingBox { x: 0.0, y: 0.0, width: F64(width), height: 800.0 })
  field = "[aria-label='Link to {name}']"
  [box_of(tab, field), box_of(tab, "[role=status]:has(+ {field})")].all(
    box => is_within(box, list) and is_within(box, window)
  )
}

fn bottom_of(box: BoundingBox) -> F64 { box.y + box.height }

fn square_width(tab: BrowserTab) -> F64 {
  grid = `.picture [fill="url(#squares)"]`
  box_of(tab, grid).width / (tab.attribute(css(grid), "width")?.to_float() else panic("no grid"))
}

fn box_of(tab: BrowserTab, selector: Str) -> BoundingBox { tab.bounding_box(css(selector)) }

fn is_within(inner: BoundingBox, outer: BoundingBox) -> Bool {
  outer.x <= inner.x
    and inner.x + inner.width <= outer.x + outer.width
    and outer.y <= inner.y
    and inner.y + inner.height <= outer.y + outer.height
}
