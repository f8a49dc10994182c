// The page fits windows of every shape, at any zoom.
import test_tabs { BrowserTab, css }
import ./making { dab, open_draft }
import ./reading { box_of, is_within, open_gully, open_muted, play, text_of }

with test_tabs

test "on a phone that's held sideways, the result doesn't hide the balance point" {
  tab = open_muted()
  tab.resize(667, 375)
  tab.set_frame_rate(10)
  play(tab, "q q q")
  expect not tab.bounding_box(css(".caption")).overlaps(tab.bounding_box(css(".balance-point")))
}

const windows = [
  (320, 568), (390, 700), (568, 320), (667, 375), (780, 370), (700, 600), (820, 1100), (1280, 800),
]

test "in any window, each kind of caption can be read in full, and leaves the picture in view" {
  set_time_limit(120s)
  (number, keys, opening) = each(
    (8, "", "There isn't much height"),
    (1, "z", "The tail is in the way"),
    (12, "h", "Swing the tail"),
    (10, "w s z q", "Its weight is past"),
    (6, "w s a s a z x x z z z x", "Nearly home"),
    (4, "w z w q q q q z x", "It's stuck!"),
    (1, "q q q", "On its feet"),
  )

  tab = open_gully(number)
  tab.set_frame_rate(10)
  play(tab, keys)
  expect text_of(tab, ".commentary").starts_with(opening)
  for (width, height) in windows {
    tab.resize(width, height)
    (main, picture) = (box_of(tab, "main"), box_of(tab, ".viewfinder"))
    expect is_within(box_of(tab, ".picture"), picture)
    expect not box_of(tab, ".caption").overlaps(picture)
    expect tab.bounding_boxes(css(".caption > *")).all(part => is_within(part, main))
    expect is_within(box_of(tab, ".balance-point"), picture) and is_within(picture, main)
    expect picture.height >= main.height / 2.0
  }
}

test "zoomed in on a phone, Rockslide's squares are 24 pixels wide, and the animal is followed" {
  set_time_limit(300s)
  tab = open_gully(12)
  tab.resize(390, 800)
  tab.set_frame_rate(10)
  expect square_width(tab) < 13.0
  tab.click("Zoom in")
  expect square_width(tab) >= 24.0
  always(
    () => is_within(box_of(tab, ".balance-point"), box_of(tab, ".zoomable-frame")),
    () => play(tab, "q s x s q q a x q w z x q w z"),
  )

  expect text_of(tab, ".commentary").starts_with("On its feet in 15")
}

test "at any zoom, in a wide window or a tall one, the balance point is in view" {
  set_time_limit(120s)
  (number, (width, height)) = (each(2, 12), each((780, 370), (320, 568)))
  tab = open_gully(number)
  tab.resize(width, height)
  for _ in 0..3 {
    tab.click("Zoom in")
    expect is_within(box_of(tab, ".balance-point"), box_of(tab, ".zoomable-frame"))
  }

  expect square_width(tab) >= 24.0
}

test "two quick presses of an arrow wriggle, and don't zoom" {
  tab = open_muted()
  before = square_width(tab)
  tab.double_click(css(".handle-front_leg"))
  expect text_of(tab, "#wriggles") == "1" and square_width(tab) == before
}

test "in any window, the maker fits, and its longest verdict leaves the picture in view" {
  set_time_limit(120s)
  tab = open_draft("Copy The Brink")
  dab(tab, "Rock", 6, 3)
  for (width, height) in windows {
    tab.resize(width, height)
    expect not tab.overflows_horizontally(css("html"))
    expect is_within(box_of(tab, ".picture"), box_of(tab, "main"))
    for cover in [".caption", ".zoomable-buttons"] {
      expect not box_of(tab, cover).overlaps(box_of(tab, ".picture"))
    }
  }
}

fn square_width(tab: BrowserTab) -> F64 {
  grid = `.picture [fill="url(#squares)"]`
  box_of(tab, grid).width / (tab.attribute(css(grid), "width")?.to_float() else panic("no grid"))
}
