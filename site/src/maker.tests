import test_tabs { BrowserTab, css, open_tab }
import ./making { dab, easel, open_draft, start_draft }
import ./reading { choose, has_boulders, open_muted, play, rock_in, text_of, transform_of }

with test_tabs

fn drag(tab: BrowserTab, points: [(F64, F64)]) {
  for i, (x, y) in points {
    tab.point_at(easel, x, y)
    if i == 0 { tab.pointer_down() }
  }

  tab.pointer_up()
}

test "a copy looks as its gully does" {
  tab = open_muted()
  choose(tab, 3)
  parts = [".dinosaur", ".club", ".head", ".boulder", ".picture .ferns", ".balance-point"]
  (places, rock) = (parts.map(it => transform_of(tab, it)), rock_in(tab, 20, 12))
  start_draft(tab, "Copy Rolling Stone")
  expect text_of(tab, "h2") == "Making a gully" and tab.is_disabled("Undo")
  expect parts.map(it => transform_of(tab, it)) == places and rock_in(tab, 20, 12) == rock
}

test "a quick drag paints every square on its way, and is one step of Undo" {
  set_time_limit(120s)
  tab = open_draft("Blank, 20 by 12")
  drag(tab, [(15.5, 2.5), (18.5, 2.5), (18.5, 3.5), (22.0, 3.5)])
  painted = [(15, 2), (16, 2), (17, 2), (18, 2), (18, 3), (19, 3)]
  expect rock_in(tab, 20, 12) == painted
  tab.click("Erase")
  drag(tab, [(16.1, 2.9), (17.9, 2.1)])

  // Neither a stroke that changes nothing, nor a pointer that's up, makes a step.
  drag(tab, [(1.5, 1.5)])
  tab.point_at(easel, 15.5, 2.5)
  expect rock_in(tab, 20, 12) == [(15, 2), (18, 2), (18, 3), (19, 3)]
  tab.click("Undo")
  expect rock_in(tab, 20, 12) == painted
  tab.click("Undo")
  expect rock_in(tab, 20, 12) == [] and tab.is_disabled("Undo")
}

test "a drag places just one boulder, but takes the ferns along, as one step of Undo" {
  set_time_limit(120s)
  tab = open_draft("Blank, 20 by 12")
  tab.click("Boulder")
  drag(tab, [(11.5, 11.5), (14.5, 11.5)])
  expect has_boulders(tab, ["11.500 11.500"])
  tab.click("Ferns")
  drag(tab, [(16.5, 11.5), (13.5, 11.5)])
  expect transform_of(tab, ".picture .ferns") == "translate(13.500 12.000)"
  tab.click("Undo")
  expect transform_of(tab, ".picture .ferns") == "translate(17.500 12.000)"
  expect has_boulders(tab, ["11.500 11.500"])
}

fn shows_cursor_on(tab: BrowserTab, x: Int, y: Int) -> Bool {
  tab.is_visible(css(".cursor")) and transform_of(tab, ".cursor") == "translate({x} {y})"
}

test "the cursor shows wherever the focus is, and the right button neither moves it nor paints" {
  set_time_limit(120s)
  tab = open_draft("Blank, 20 by 12")
  expect shows_cursor_on(tab, 10, 6)
  drag(tab, [(1.5, 3.5)])
  tab.click("Name")
  expect shows_cursor_on(tab, 1, 3)

  // A page test can aim the right button only at the middle of the picture.
  tab.right_click(easel)
  expect shows_cursor_on(tab, 1, 3) and rock_in(tab, 20, 12) == [(1, 3)]
}

test "the keys alone can draw, pose and undo" {
  tab = open_draft("Blank, 32 by 18")
  expect tab.is_focused(easel)
  for key in "space shift+right shift+down 3 up up enter 5 left left left space".words() {
    tab.press(key)
  }

  expect rock_in(tab, 32, 18) == [(16, 9), (17, 9), (17, 10)]
    and has_boulders(tab, ["17.500 8.500"])
  expect transform_of(tab, ".dinosaur") == "translate(16.500 8.500) rotate(180.0) scale(1 1)"
  play(tab, "f w")
  expect transform_of(tab, ".dinosaur") == "translate(13.500 8.500) rotate(180.0) scale(-1 1)"
  expect transform_of(tab, ".club") == "translate(-2.000 1.000)"
  play(tab, "w w")
  expect text_of(tab, "#guidance") == "The tail goes no further that way."
  play(tab, "u u u u u")
  expect has_boulders(tab, []) and rock_in(tab, 32, 18).size == 3
  expect tab.stored(:local, "attempt/The Brink") is none
}

test "a seventh boulder is refused, until one is erased" {
  set_time_limit(120s)
  tab = open_draft("Blank, 20 by 12")
  for x in 11..18 { dab(tab, "Boulder", x, 11) }
  expect tab.count(css(".boulder")) == 6
  expect text_of(tab, "#guidance") == "There can be only 6 boulders. Erase one first."
  dab(tab, "Erase", 11, 11)
  dab(tab, "Boulder", 17, 11)
  expect tab.count(css(".boulder")) == 6 and tab.has_text(css("#guidance"), "place a boulder")
}

test "the draft outlasts a reload and a game, and Undo brings it back from a new one" {
  set_time_limit(120s)
  tab = open_draft("Blank, 20 by 12")
  dab(tab, "Rock", 12, 3)
  tab.reload()
  expect rock_in(tab, 20, 12) == [(12, 3)] and text_of(open_tab("/"), "h2") == "1. The Brink"
  choose(tab, 1)
  tab.reload()
  expect text_of(tab, "h2") == "1. The Brink"
  start_draft(tab, "Go on with your draft")
  start_draft(tab, "Copy Rockslide")
  dab(tab, "Rock", 29, 0)
  play(tab, "u u")
  expect rock_in(tab, 20, 12) == [(12, 3)] and text_of(tab, "#cursor") == "Column 19, row 0"
}

test "a spoiled draft is dropped, and one that can't be saved says so" {
  tab = open_draft("Blank, 20 by 12")
  tab.store(:local, "draft", tab.stored(:local, "draft")?.replace("...", ".."))
  tab.reload()
  expect text_of(tab, "h2") == "1. The Brink"
  tab.set_storage_full(true)
  start_draft(tab, "Blank, 20 by 12")
  dab(tab, "Rock", 12, 3)
  expect rock_in(tab, 20, 12) == [(12, 3)] and tab.has_text(css(".alert"), "can't save the draft")
}

test "zoomed in on a phone, a finger can paint just (29, 0), and just (12, 16), of Rockslide" {
  set_time_limit(120s)
  tab = open_draft("Copy Rockslide")
  tab.resize(390, 800)
  before = rock_in(tab, 30, 18)
  tab.click("Zoom in")
  expect tab.bounding_box(css(".lines")).width >= 30.0 * 24.0
  frame = css(".zoomable-frame")
  for (x, y, to_x, to_y) in [(29.5, 0.5, 5.0, 380.0), (12.5, 16.5, 385.0, -80.0)] {
    tab.tap("Pan")
    tab.finger_down(frame, 220.0, 200.0)
    tab.finger_move(frame, to_x, to_y)
    tab.finger_up()
    tab.tap("Rock")
    tab.finger_down(easel, x, y)
    tab.finger_up()
  }

  after = rock_in(tab, 30, 18)
  expect after.filter(it => not before.has(it)) == [(29, 0), (12, 16)]
  expect after.size == before.size + 2
}

test "the help explains the maker, and lists its keys" {
  tab = open_draft("Copy The Brink")
  tab.click("Help")
  expect tab.has_text(css("dialog"), "The arrows move, and Space uses the tool.")
  expect tab.has_text(css("dl.shortcuts"), "Turn round")
}

test "random clicks and reloads in the maker don't break it" {
  set_time_limit(120s)
  open_draft("Copy The Brink").run_random_steps(60)
}

test "a held Ctrl+Z takes back one stroke, and leaves the name" {
  set_time_limit(120s)
  tab = open_draft("Blank, 20 by 12")
  tab.type("Name", "My 5 cliffs")
  for x in [1.5, 2.5, 3.5] { drag(tab, [(x, 3.5)]) }
  expect tab.is_focused(easel)
  for key in ["ctrl", "z"] { tab.key_down(key) }
  for _ in 0..5 { tab.key_repeat("z") }
  for key in ["z", "ctrl"] { tab.key_up(key) }
  for _ in 0..2 {
    expect rock_in(tab, 20, 12) == [(1, 3), (2, 3)] and tab.value("Name") == "My 5 cliffs"
    tab.reload()
  }
}
