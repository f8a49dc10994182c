// Reads things back from the page, for the page tests.
import test_tabs { BoundingBox, BrowserTab, css, open_tab, wait }

// How the animal is drawn at the start of The Brink.
pub const on_its_back = "translate(7.500 3.500) rotate(180.0) scale(1 1)"

// A test that makes a sound has to move to Chromium, which is slower.
pub fn open_muted() -> BrowserTab {
  tab = open_tab("/")
  tab.store(:local, "has-sound", "false")
  tab
}

// The first gully is number 1.
pub fn open_gully(number: Int) -> BrowserTab {
  tab = open_muted()
  choose(tab, number)
  tab
}

pub fn choose(tab: BrowserTab, number: Int) {
  tab.click("Gullies")
  tab.click(card_of(number))
}

pub fn card_of(number: Int) -> Text { css("#twelve li:nth-child({number}) button") }

// Presses each key, and lets the animal come to rest after it.
pub fn play(tab: BrowserTab, keys: Str) {
  for key in keys.words() {
    tab.press(key)
    wait(6s)
  }
}

pub fn text_of(tab: BrowserTab, selector: Str) -> Text { tab.texts(css(selector)).join("|") }

pub fn transform_of(tab: BrowserTab, selector: Str) -> Text? {
  tab.attribute(css(selector), "transform")
}

pub fn has_boulders(tab: BrowserTab, middles: [Str]) -> Bool {
  tab.count(css(".boulder")) == middles.size
    and middles.all(
      middle => tab.count(css(`.boulder[transform="translate(` + middle + `)"]`)) == 1
    )
}

// The squares of the map that are drawn as rock.
pub fn rock_in(tab: BrowserTab, width: Int, height: Int) -> List<(Int, Int)> {
  path = tab.attribute(css(".rock"), "d") else panic("there's no rock")

  // The first outline is the land beyond the map, and each of the others is one square.
  squares = path.split('M').list()[2..].map(outline => first_corner(outline))
  squares.filter(((x, y)) => 0 <= x < width and y < height)
}

fn first_corner(outline: Str) -> (Int, Int) {
  numbers = outline.cut('L').0.words().list().filter_map(word => word.to_float())
  (numbers[0].round().to_int_clamped(-9, 99), numbers[1].round().to_int_clamped(-9, 99))
}

pub fn all_stored(tab: BrowserTab) -> List<(Text, Text?)> {
  tab.stored_keys(:local).map(key => (key, tab.stored(:local, key)))
}

pub fn box_of(tab: BrowserTab, selector: Str) -> BoundingBox { tab.bounding_box(css(selector)) }

pub fn is_within(inner: BoundingBox, outer: BoundingBox) -> Bool {
  outer.x <= inner.x
    and inner.x + inner.width <= outer.x + outer.width
    and outer.y <= inner.y
    and inner.y + inner.height <= outer.y + outer.height
}
