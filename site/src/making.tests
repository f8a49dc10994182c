// Works the maker, for the page tests.
import test_tabs { BrowserTab, css, wait }
import ./reading { open_muted, text_of }

pub const easel = css("#easel")

// `choice` is a card's words, such as "Copy The Brink".
pub fn start_draft(tab: BrowserTab, choice: Str) {
  tab.click("Gullies")
  tab.click("Make a gully")
  tab.click(choice)
  wait(1s)
}

pub fn open_draft(choice: Str) -> BrowserTab {
  tab = open_muted()
  start_draft(tab, choice)
  tab
}

// Takes a tool, and uses it on one square by the keys, which need no real browser.
pub fn dab(tab: BrowserTab, tool: Str, x: Int, y: Int) {
  tab.click(tool)
  tab.focus(easel)
  place = tab.texts(css("#cursor"))[0].replace(",", "").words().list().filter_map(it => it.to_int())
  for _ in 0..(x - place[0]).abs() {
    tab.press(if x < place[0] { "left" } else { "right" })
  }

  for _ in 0..(y - place[1]).abs() {
    tab.press(if y < place[1] { "up" } else { "down" })
  }

  tab.press("space")
  wait(1s)
}

pub fn verdict_in(tab: BrowserTab) -> Text { text_of(tab, "#verdict") }

pub fn keep_as(tab: BrowserTab, name: Str) {
  tab.type("Name", name)
  tab.click("Keep")
}

// These draw and keep the two gullies of rules/drafting.tests. Their pars are 10 and 2.
pub fn keep_far_ferns(tab: BrowserTab) {
  start_draft(tab, "Copy Rolling Stone")
  dab(tab, "Ferns", 15, 9)
  keep_as(tab, "Far Ferns")
}

pub fn keep_nearer_brink(tab: BrowserTab, name: Str) {
  start_draft(tab, "Copy The Brink")
  tab.press("q")
  wait(1s)
  keep_as(tab, name)
}

// What the list says of each made gully.
pub fn yours(tab: BrowserTab) -> List<Text> {
  tab.click("Gullies")
  wait(1s)
  cards = tab.texts(css("#yours .plain"))
  tab.press("escape")
  cards
}

pub fn choose_yours(tab: BrowserTab, name: Str) {
  tab.click("Gullies")
  tab.click(css("#yours strong", text: name))
  wait(1s)
}

pub fn delete_yours(tab: BrowserTab, name: Str, answer: Str = "Delete") {
  tab.click("Gullies")
  tab.click("Delete {name}")
  tab.click(css(".confirm-buttons button", text: answer))
  tab.click("Close")
}
