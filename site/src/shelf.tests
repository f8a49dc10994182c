import test_tabs { BrowserTab, css, open_tab, wait }
import ./making {
  choose_yours, dab, delete_yours, keep_as, keep_far_ferns, keep_nearer_brink, open_draft,
  start_draft, verdict_in, yours,
}
import ./reading { choose, open_muted, play, text_of, transform_of }
import ./rules/drafting { far_ferns, nearer_brink, painted }
import ./rules/score { Progress }

with test_tabs

test "Far Ferns plays like the twelve, but doesn't count toward their fronds" {
  set_time_limit(120s)
  tab = open_muted()
  tab.set_frame_rate(10)
  keep_far_ferns(tab)
  expect text_of(tab, "h2") == "Far Ferns" and text_of(tab, ".score dd") == "0|10|–"
  play(tab, "q s x s")
  expect transform_of(tab, ".dinosaur")?.contains("rotate(0.0)") == true
  expect tab.count(css(".arrived")) == 0
  play(tab, "r s q q q q w w w x s")
  expect text_of(tab, ".score dd") == "10|10|10" and tab.count(css(".earned")) == 3
  tab.click("Choose a gully")
  expect text_of(tab, "#total") == "0 of 36 fronds"
    and text_of(tab, "li:nth-child(3) small") == "Par 4"
  expect text_of(tab, "#yours small") == "Par 10, best 10" and tab.count(css("#yours .earned")) == 3
}

test "a gully is known by what was drawn, and not by its name" {
  set_time_limit(120s)
  tab = open_muted()
  tab.set_frame_rate(10)
  play(tab, "q q q")
  keep_nearer_brink(tab, "The Brink")
  expect text_of(tab, "h2") == "The Brink" and text_of(tab, ".score dd") == "0|2|–"
  play(tab, "q q")
  expect text_of(tab, ".score dd") == "2|2|2"
  choose_yours(tab, "The Brink")
  play(tab, "x")
  tab.click("Gullies")
  expect text_of(tab, "#total") == "3 of 36 fronds"
  expect tab.texts(css("li small"))[..2] == ["Par 3, best 3", "Par 4"]
  tab.press("escape")

  name = "Rock & <b>roll</b> #1? é"
  keep_nearer_brink(tab, name)
  expect text_of(tab, "h2") == name and yours(tab) == ["{name} Par 2, best 2 1 wriggle in"]

  // One more square of rock makes another gully.
  start_draft(tab, "Copy your “{name}”")
  dab(tab, "Rock", 18, 0)
  tab.click("Keep")
  expect text_of(tab, ".score dd") == "0|2|–" and yours(tab).size == 2
}

test "made gullies are listed by name, whatever its case" {
  set_time_limit(120s)
  tab = open_muted()
  for (source, name) in [
    ("The Brink", "cherry"), ("By a Hair", "Banana"), ("Rolling Stone", "apple"),
  ] {
    start_draft(tab, "Copy {source}")
    keep_as(tab, name)
  }

  expect yours(tab) == ["apple Par 4", "Banana Par 4", "cherry Par 3"]
}

test "only a draft with a par and a name can be kept, and typing a name plays no key" {
  set_time_limit(120s)
  tab = open_draft("Copy Rolling Stone")
  picture = [".dinosaur", ".club", ".head"].map(part => transform_of(tab, part))
  tab.type("Name", "quarry wash 2 fxz")
  expect [".dinosaur", ".club", ".head"].map(part => transform_of(tab, part)) == picture
  expect tab.is_disabled("Undo") and text_of(tab, ".kit [aria-pressed=true]") == "Rock"
  tab.reload()
  expect tab.value("Name") == "quarry wash 2 fxz"
  wait(1s)
  for name in ["", " ", "a".repeat(31)] {
    tab.type("Name", name)
    expect tab.is_disabled("Keep")
  }

  tab.type("Name", "a".repeat(30))
  expect tab.is_enabled("Keep")
  dab(tab, "Erase", 8, 9)
  expect verdict_in(tab) == "No way home" and tab.is_disabled("Keep") and tab.is_enabled("Try it")
  tab.press_in("Name", "enter")
  expect yours(tab) == []
}

test "a reload comes back to a made gully and its attempt, and shows no other on the way" {
  set_time_limit(120s)
  tab = open_muted()
  keep_far_ferns(tab)
  play(tab, "s q")
  tab.reload()
  always(() => ["One moment", "Far Ferns"].has(text_of(tab, "h2")), () => play(tab, "x"))
  expect text_of(tab, ".score dd") == "2|10|–" and tab.stored(:local, "attempt/The Brink") is none

  // Choosing another while it waits is the end of that.
  tab.reload()
  expect tab.is_visible("Checking the gully…")
  choose(tab, 1)
  wait(1s)
  expect text_of(tab, "h2") == "1. The Brink"
  tab.reload()
  expect text_of(tab, "h2") == "1. The Brink" and yours(tab) == ["Far Ferns Par 10 2 wriggles in"]
}

test "two tabs keep each other's gullies, and a spoiled one is dropped alone" {
  set_time_limit(120s)
  (first, second) = (open_muted(), open_muted())
  keep_far_ferns(first)
  keep_nearer_brink(second, "Nearer")
  third = open_tab("/")
  for tab in [first, second, third] { expect yours(tab) == ["Far Ferns Par 10", "Nearer Par 2"] }

  choose_yours(third, "Far Ferns")
  key = prefix + far_ferns().key()
  text = third.stored(:local, key) else panic("it wasn't kept")
  third.store(
    :local,
    key,
    each(text.first_bytes(90), text.replace("Far Ferns", ""), text.replace(`"x":15`, `"x":14`)),
  )

  third.reload()
  expect text_of(third, "h2") == "1. The Brink" and yours(third) == ["Nearer Par 2"]
}

test "a save that's been edited to have no way home is dropped" {
  tab = open_muted()
  forged = Design { name: "Forged", layout: painted(far_ferns(), 8, 9, :air) }
  tab.store(:local, prefix + forged.layout.key(), json.encode(forged))
  tab.store(:local, "progress", json.fill(`{"last_opened":?}`, forged.layout.key()))
  tab.reload()
  wait(1s)
  expect text_of(tab, "h2") == "1. The Brink" and yours(tab) == []
}

test "if the browser can't save a gully, it says so, and the gully can be played" {
  tab = open_muted()
  tab.set_storage_full(true)
  keep_nearer_brink(tab, "Nearer")
  expect tab.has_text(css(".toast"), "This browser can't save “Nearer”")
  play(tab, "q")
  choose(tab, 2)
  choose_yours(tab, "Nearer")
  play(tab, "q")
  expect text_of(tab, ".commentary").starts_with("On its feet in 2")
}

test "deleting asks first, removes just that gully's best and attempt, and opens The Brink" {
  set_time_limit(120s)
  tab = open_muted()
  tab.set_frame_rate(10)
  play(tab, "q q q r x")
  keep_far_ferns(tab)
  play(tab, "s")
  keep_nearer_brink(tab, "The Brink")
  play(tab, "q q r x x x")
  other = open_tab("/")
  delete_yours(tab, "The Brink", answer: "Cancel")
  expect text_of(tab, ".score dd") == "3|2|2" and yours(tab).size == 2

  delete_yours(tab, "The Brink")
  for it in [tab, other] {
    expect text_of(it, "h2") == "1. The Brink" and text_of(it, ".score dd") == "1|3|3"
    expect yours(it) == ["Far Ferns Par 10 1 wriggle in"]
  }

  key = nearer_brink().key()
  expect tab.stored_keys(:local).all(it => not it.contains(key))
  expect json.try_decode<Progress>(tab.stored(:local, "progress") else "")?.fewest.size == 1

  // Deleting one that isn't being played leaves the game alone.
  choose(tab, 2)
  delete_yours(tab, "Far Ferns")
  expect text_of(tab, "h2") == "2. By a Hair" and yours(tab) == []
}

test "a gully that's kept anew has no best or attempt, even if a sleeping tab saved them" {
  set_time_limit(120s)
  tab = open_muted()
  keep_nearer_brink(tab, "Nearer")
  tab.store(:local, prefix + nearer_brink().key(), none, is_heard: false)
  play(tab, "q q r x")
  keep_nearer_brink(tab, "Nearer")
  tab.reload()
  wait(1s)
  expect text_of(tab, "h2") == "Nearer" and text_of(tab, ".score dd") == "0|2|–"
}

test "if the browser can't save an attempt at a made gully, it says so once" {
  tab = open_muted()
  keep_nearer_brink(tab, "Nearer")
  play(tab, "x")
  tab.set_storage_full(true)
  tab.press("x")
  tab.press("x")
  expect tab.count(css(".toast"), showing: "can't save your attempt") == 1
  expect text_of(tab, "#wriggles") == "3"
}
