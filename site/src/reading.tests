// Reads things back from the page, for the page tests.
import test_tabs { BrowserTab, css, open_tab, wait }

// A test that makes a sound has to move to Chromium, which is slower.
pub fn open_muted() -> BrowserTab {
  tab = open_tab("/")
  tab.store(:local, "has-sound", "false")
  tab
}

// The first gully is number 1.
pub fn open_gully(number: Int) -> BrowserTab {
  tab = open_muted()
  choose(tab, number)
  tab
}

pub fn choose(tab: BrowserTab, number: Int) {
  tab.click("Gullies")
  tab.click(css("li:nth-child({number}) button"))
}

// Presses each key, and lets the animal come to rest after it.
pub fn play(tab: BrowserTab, keys: Str) {
  for key in keys.words() {
    tab.press(key)
    wait(6s)
  }
}

pub fn text_of(tab: BrowserTab, selector: Str) -> Text { tab.texts(css(selector)).join("|") }

pub fn transform_of(tab: BrowserTab, selector: Str) -> Text? {
  tab.attribute(css(selector), "transform")
}

pub fn has_boulders(tab: BrowserTab, middles: [Str]) -> Bool {
  tab.count(css(".boulder")) == middles.size
    and middles.all(
      middle => tab.count(css(`.boulder[transform="translate(` + middle + `)"]`)) == 1
    )
}
