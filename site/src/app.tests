import test_tabs { css, open_tab, wait }
import ./reading {
  has_boulders, on_its_back, open_gully, open_muted, play, rock_in, text_of, transform_of,
}

with test_tabs

test "the first gully shows the animal on its back, and moss by the ferns" {
  tab = open_muted()
  expect transform_of(tab, ".dinosaur") == on_its_back
  expect transform_of(tab, ".club") == "translate(-1.000 2.000)"
  expect transform_of(tab, ".head") == "translate(5.000 0.000)"
  expect transform_of(tab, ".picture .ferns") == "translate(16.500 11.000)"

  // The fifth square within reach is rock.
  expect tab.count(css(".moss")) == 4
}

test "a button, a key and an arrow in the picture each make one wriggle" {
  tab = open_muted()
  tab.click("Splay the front leg")
  wait(1s)
  expect tab.is_visible("Straighten the front leg")
  play(tab, "x")
  expect tab.is_visible("Splay the front leg")
  tab.click(css(".handle-neck_to_belly"))
  wait(1s)
  expect transform_of(tab, ".head") == "translate(4.000 1.000)"
  expect text_of(tab, "#wriggles") == "3"
}

test "an arrow lies in its part's path, and points the way that it goes" {
  tab = open_muted()
  expect transform_of(tab, ".handle-tail_to_back") == "translate(9.500 1.500)"
  expect transform_of(tab, ".handle-tail_to_back path") == "rotate(45)"
  expect tab.count(css(".handle")) == 4
}

test "where it can't roll, it leans and says so, and its arrows lean with it" {
  tab = open_gully(10)
  play(tab, "w s z q")
  expect text_of(tab, ".commentary").ends_with("so it leans.")
  expect tab.count(css(".footing.over")) == 1

  // It has turned 36 degrees about (3, 13), from having its origin at (3.5, 10.5).
  expect transform_of(tab, ".dinosaur") == "translate(4.874 11.271) rotate(216.0) scale(-1 1)"
  expect transform_of(tab, ".handle-tail_to_belly path") == "rotate(-99)"
}

test "where it's wedged, it stays level, and isn't said to lean" {
  tab = open_muted()
  play(tab, "q a")

  // Its tail hangs against the cliff, under the ledge that it would tip over.
  expect transform_of(tab, ".dinosaur") == "translate(8.500 5.500) rotate(270.0) scale(1 1)"
  expect text_of(tab, "#margin") == "Balance: 0.89 squares past the right edge"
  expect text_of(tab, ".commentary")
    == "Its weight is past the edge, but it's wedged, so it can't tip."
}

test "a key that's held down makes one wriggle" {
  tab = open_muted()
  tab.key_down("x")
  tab.key_repeat("x")
  tab.key_up("x")
  expect text_of(tab, "#wriggles") == "1"
}

test "a refused move says why, and isn't counted" {
  tab = open_muted()
  play(tab, "w")
  expect text_of(tab, ".commentary") == "The tail goes no further that way."
  play(tab, "z")
  expect text_of(tab, ".commentary") == "The tail is in the way of the hind leg."
  expect text_of(tab, "#wriggles") == "0" and tab.is_disabled("Undo")
}

test "a wriggle that has no room says so, and Ctrl+Z takes back the one before" {
  set_time_limit(120s)
  tab = open_gully(2)
  play(tab, "w w w q q")
  expect text_of(tab, ".commentary") == "There's no room to move the tail that way."
  expect text_of(tab, "#wriggles") == "4"
  tab.press("ctrl+z")
  expect text_of(tab, "#wriggles") == "3"
}

test "Undo takes back a wriggle, or a restart" {
  tab = open_muted()
  play(tab, "x q q")
  tumbled = transform_of(tab, ".dinosaur")
  expect tumbled != on_its_back
  tab.click("Restart")
  expect transform_of(tab, ".dinosaur") == on_its_back and text_of(tab, "#wriggles") == "0"
  tab.click("Undo")
  expect transform_of(tab, ".dinosaur") == tumbled and text_of(tab, "#wriggles") == "3"
  play(tab, "u")
  expect transform_of(tab, ".dinosaur") == on_its_back and text_of(tab, "#wriggles") == "2"
}

test "the help lists the keys, which work again once it's closed" {
  tab = open_muted()
  tab.click("Help")
  expect tab.has_text(css("dialog"), "The club weighs 9, the head 2")
  expect tab.has_text(css("dl.shortcuts"), "Splay the front leg")
  tab.press("escape")
  tab.click("Show its squares and weights")
  play(tab, "q")
  expect tab.count(css("dialog")) == 0 and text_of(tab, "#wriggles") == "1"
}

test "on a phone, the picture and the buttons fit on one screen" {
  tab = open_muted()
  (width, height) = each((390, 700), (780, 370))
  tab.resize(width, height)
  expect not tab.overflows_horizontally(css("html"))
  hint = tab.bounding_box("Hint")
  expect hint.y + hint.height <= F64(height)
}

test "random clicks and reloads don't break it" {
  set_time_limit(120s)
  open_muted().run_random_steps(60)
}

test "each foot is drawn on its own square" {
  tab = open_muted()
  play(tab, "x")
  expect tab.count(css(`.foot[transform="translate(0.000 2.000)"]`)) == 1
  expect tab.count(css(`.foot[transform="translate(4.000 1.000)"]`)) == 1
}

test "each boulder is drawn on its own square, before and after it's knocked" {
  tab = open_gully(12)
  expect has_boulders(tab, ["8.500 11.500", "17.500 13.500", "19.500 15.500"])

  // The first drops into the pit below its ledge.
  play(tab, "q s x s q")
  expect has_boulders(tab, ["12.500 16.500", "17.500 13.500", "19.500 15.500"])
}

test "the rock is drawn as high as the map has it in each column" {
  squares = rock_in(open_muted(), 19, 12)
  tops = List.filled_by(19, x => squares.filter(it => it.0 == x).map(it => it.1).min() else -1)
  expect tops == [3, 5, 5, 5, 5, 5, 5, 6, 9, 11, 11, 11, 10, 10, 11, 11, 11, 11, 5]
}
