import json
import test_tabs { BrowserTab, css, wait }
import ./making { dab, open_draft, start_draft, verdict_in }
import ./reading { has_boulders, open_muted, play, text_of, transform_of }
import ./rules/drafting { labyrinth }

with test_tabs

// Just this square is marked as being at fault.
fn blames(tab: BrowserTab, x: Int, y: Int) -> Bool {
  tab.count(css(".at-fault")) == 1 and tab.count(css(".at-fault[x='{x}'][y='{y}']")) == 1
}

test "each change to The Brink gives its verdict, and marks its squares" {
  tab = open_draft("Copy The Brink")
  expect verdict_in(tab) == "Par 3" and tab.count(css(".at-fault")) == 0
  overlap = "The animal overlaps rock or a boulder, or is outside the map."
  dab(tab, "Rock", 6, 3)
  expect verdict_in(tab) == overlap and blames(tab, 6, 3)
  tab.click("Undo")
  dab(tab, "Boulder", 13, 5)
  expect verdict_in(tab) == "A boulder has nothing under it." and blames(tab, 13, 5)
  dab(tab, "Rock", 6, 3)
  expect verdict_in(tab) == overlap and blames(tab, 6, 3)
  play(tab, "u u")
  dab(tab, "Erase", 6, 5)
  expect verdict_in(tab) == "The animal starts overbalanced." and tab.count(css(".at-fault")) == 10
  tab.click("Undo")
  dab(tab, "Animal", 5, 2)
  expect verdict_in(tab) == "The animal would fall."
  tab.click("Undo")
  dab(tab, "Ferns", 16, 9)
  expect verdict_in(tab) == "The ferns aren't on an empty square with rock under it."
  expect blames(tab, 16, 9)
  dab(tab, "Ferns", 17, 10)
  expect verdict_in(tab) == "No way home" and tab.count(css(".at-fault")) == 0
}

test "the ferns can't go where the animal lies, though there's rock under it" {
  tab = open_draft("Copy The Brink")
  dab(tab, "Ferns", 6, 4)
  expect verdict_in(tab) == "The ferns aren't on an empty square with rock under it."
  expect blames(tab, 6, 4) and tab.is_disabled("Keep")
}

test "Rolling Stone's far ferns need its boulder, and the draft comes back after a reload" {
  tab = open_draft("Copy Rolling Stone")
  expect verdict_in(tab) == "Par 4"
  dab(tab, "Ferns", 15, 9)
  expect verdict_in(tab) == "Par 10"
  dab(tab, "Erase", 8, 9)
  expect verdict_in(tab) == "No way home"
  play(tab, "u")
  expect verdict_in(tab) == "Par 10"
  tab.reload()
  wait(1s)
  expect verdict_in(tab) == "Par 10" and has_boulders(tab, ["8.500 9.500"])
  expect transform_of(tab, ".picture .ferns") == "translate(15.500 10.000)"
}

test "an earlier draft's verdict never shows, even for a moment" {
  tab = open_draft("Copy The Brink")
  always(
    () => {
      is_swung = transform_of(tab, ".club") == "translate(-2.000 1.000)"
      ["Checking…", if is_swung { "Par 2" } else { "Par 3" }].has(verdict_in(tab))
    },
    () => {
      tab.press("q")
      expect verdict_in(tab) == "Checking…"
      for key in "w q u u".words() { tab.press(key) }
      play(tab, "w q")
    },
  )

  expect verdict_in(tab) == "Par 2"
}

fn par_at(tab: BrowserTab, x: Int, y: Int) -> Text {
  text_of(tab, ".site[transform='translate({x} {y})']")
}

test "while the ferns are being placed, each square with a way home is marked with its par" {
  set_time_limit(120s)
  tab = open_draft("Copy Rolling Stone")
  expect tab.count(css(".site")) == 0
  play(tab, "4")
  expect [7, 9, 13, 14, 15, 16].map(x => par_at(tab, x, 9)) == ["4", "4", "4", "4", "10", "10"]
  expect tab.count(css(".site")) == 6 and tab.has_text(css("#guidance"), "Each marked square")

  // They still show while the ferns are at fault, but not while anything else is.
  dab(tab, "Ferns", 15, 8)
  expect tab.count(css(".site")) == 6
  dab(tab, "Boulder", 15, 2)
  play(tab, "4")
  expect tab.count(css(".site")) == 0 and tab.has_text(css("#guidance"), "Mend what's marked")
  play(tab, "u")
  expect tab.count(css(".site")) == 6

  dab(tab, "Erase", 8, 9)
  always(() => tab.count(css(".site")) == 0, () => play(tab, "4"))
  expect tab.has_text(css("#guidance"), "No square gives a way home.")
}

test "a draft with over 10,000 positions is too big to check, and its marks are cut short" {
  set_time_limit(300s)
  tab = open_muted()
  tab.store(:local, "draft", json.fill(`{"name":"","layout":?}`, labyrinth()))
  tab.reload()
  start_draft(tab, "Go on with your draft")
  play(tab, "4")
  expect verdict_in(tab) == "It's too big to check: 10,000 positions don't settle it."
  expect tab.has_text(css("#guidance"), "The search was cut short")
}
