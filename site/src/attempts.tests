import test_tabs { BrowserTab, css, open_tab, wait }
import ./reading {
  choose, has_boulders, on_its_back, open_gully, open_muted, play, text_of, transform_of,
}

with test_tabs

const on_its_tail_end = "translate(8.500 5.500) rotate(270.0) scale(1 1)"

// What the list says of each unfinished attempt, after its gully's name.
fn listed(tab: BrowserTab) -> List<Text> {
  tab.click("Gullies")
  names = tab.texts(css("li:has(.attempt) strong"))
  counts = tab.texts(css("li .attempt"))
  tab.press("escape")
  List.filled_by(names.size, i => "{names[i]}: {counts[i]}")
}

test "an attempt outlasts a visit to another gully and a reload, with its boulders and its Undo" {
  set_time_limit(120s)
  tab = open_gully(12)
  play(tab, "q s x s q q a x q")
  choose(tab, 1)
  tab.reload()
  expect listed(tab) == ["12. Rockslide: 9 wriggles in"]
  choose(tab, 12)
  expect text_of(tab, "#wriggles") == "9"
  expect text_of(tab, "#margin") == "Balance: 0.39 squares inside the right edge"
  expect has_boulders(tab, ["12.500 16.500", "21.500 16.500", "22.500 16.500"])
  play(tab, "u")
  expect text_of(tab, "#wriggles") == "8"
  expect text_of(tab, "#margin") == "Balance: 0.29 squares inside the right edge"
  expect has_boulders(tab, ["12.500 16.500", "17.500 13.500", "19.500 15.500"])
}

test "a wriggle that's still tumbling is kept, and so is a Restart, but not an arrival" {
  tab = open_muted()
  tab.press("q")
  tab.press("q")
  wait(600ms)
  expect transform_of(tab, ".dinosaur") != on_its_tail_end
  tab.reload()
  always(() => transform_of(tab, ".dinosaur") == on_its_tail_end, () => wait(2s))
  expect text_of(tab, "#wriggles") == "2" and tab.count(css(".dust")) == 0

  play(tab, "r")
  tab.reload()
  expect text_of(tab, "#wriggles") == "0" and transform_of(tab, ".dinosaur") == on_its_back
  play(tab, "u")
  expect text_of(tab, "#wriggles") == "2"
  play(tab, "q")
  expect text_of(tab, "#wriggles") == "3" and tab.count(css(".earned")) == 3

  tab.reload()
  expect transform_of(tab, ".dinosaur") == on_its_back and text_of(tab, ".score dd") == "0|3|3"
  expect tab.is_disabled("Undo")
}

test "the list counts an attempt only while it's unfinished, and has wriggles" {
  tab = open_muted()
  expect listed(tab) == []
  play(tab, "q")
  expect listed(tab) == ["1. The Brink: 1 wriggle in"]
  play(tab, "r")
  expect listed(tab) == []
  play(tab, "q q q")
  expect listed(tab) == []
  play(tab, "u")
  choose(tab, 2)
  expect listed(tab) == ["1. The Brink: 2 wriggles in"]
}

test "a list that's open follows another tab's play" {
  first = open_muted()
  first.click("Gullies")
  play(open_gully(2), "w")
  expect text_of(first, "li:nth-child(2) .attempt") == "1 wriggle in"
}

test "two tabs keep each other's attempts" {
  first = open_muted()
  play(first, "q")
  second = open_gully(2)
  play(second, "w w")
  play(first, "q")
  third = open_muted()
  expect listed(third) == ["1. The Brink: 2 wriggles in", "2. By a Hair: 2 wriggles in"]
  for number in [1, 2] {
    choose(third, number)
    expect text_of(third, "#wriggles") == "2"
  }
}

test "in one gully, the attempt changed last is kept whole, and no animal moves by itself" {
  (first, second) = (open_muted(), open_muted())
  play(first, "x x x")
  play(second, "q q")
  expect text_of(first, "#wriggles") == "3" and transform_of(first, ".dinosaur") == on_its_back
  expect listed(first) == ["1. The Brink: 3 wriggles in"]

  // A refused wriggle, a hint and leaving the gully change nothing.
  play(first, "w h")
  choose(first, 2)
  choose(first, 1)
  expect text_of(first, "#wriggles") == "2" and transform_of(first, ".dinosaur") == on_its_tail_end
  play(first, "u u")
  expect first.is_disabled("Undo") and transform_of(second, ".dinosaur") == on_its_tail_end
}

test "a spoiled attempt is dropped, and the scores and the other attempts are untouched" {
  set_time_limit(120s)
  tab = open_muted()
  play(tab, "q q q")
  choose(tab, 1)
  play(tab, "q")
  choose(tab, 2)
  play(tab, "w w")
  text = tab.stored(:local, "attempt/The Brink") else panic("it wasn't kept")
  tab.store(
    :local,
    "attempt/The Brink",
    each(text.replace("to_back", "to_belly"), text.first_bytes(20)),
  )
  tab.reload()
  expect listed(tab) == ["2. By a Hair: 2 wriggles in"] and text_of(tab, "#wriggles") == "2"
  choose(tab, 1)
  expect text_of(tab, ".score dd") == "0|3|3" and tab.is_disabled("Undo")
  expect transform_of(tab, ".dinosaur") == on_its_back
}

test "an arrival that's only in a kept attempt earns no score" {
  tab = open_muted()
  tail = `{"wriggle":{"part":"tail","way":"to_back"}}`
  (ending, count) = each(("", "0"), (`,"restart"`, "3"))
  tab.store(:local, "attempt/The Brink", `{"deeds":[` + "{tail},{tail},{tail}{ending}]}")
  tab.reload()
  play(tab, "u")
  expect text_of(tab, ".score dd") == "{count}|3|–" and tab.stored(:local, "progress") is none
}

test "scores and settings from before attempts were kept still open" {
  tab = open_muted()
  tab.store(:local, "progress", `{"fewest":{"By a Hair":5},"last_opened":"By a Hair"}`)
  tab.store(:local, "shows-squares", "true")
  tab.reload()
  expect text_of(tab, ".score dd") == "0|4|5" and tab.count(css(".squares rect")) == 19
}

test "if the browser can't save, play goes on, and an earlier state doesn't come back" {
  tab = open_muted()
  play(tab, "q")
  tab.set_storage_full(true)
  play(tab, "q")
  choose(tab, 2)
  expect listed(tab) == ["1. The Brink: 2 wriggles in"]
  choose(tab, 1)
  expect text_of(tab, "#wriggles") == "2" and transform_of(tab, ".dinosaur") == on_its_tail_end
  expect text_of(open_tab("/"), "#wriggles") == "0"

  // Once there's room, the next change saves all of it.
  tab.set_storage_full(false)
  play(tab, "u")
  tab.reload()
  expect text_of(tab, "#wriggles") == "1"
}
