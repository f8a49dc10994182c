import test_tabs { css, open_tab, wait }
import ./reading { play, text_of, transform_of }

with test_tabs

const on_its_back = "translate(7.500 3.500) rotate(180.0) scale(1 1)"

test "the first gully shows the animal on its back, and moss by the ferns" {
  tab = open_tab("/")
  expect transform_of(tab, ".dinosaur") == on_its_back
  expect transform_of(tab, ".club") == "translate(-1.000 2.000)"
  expect transform_of(tab, ".head") == "translate(5.000 0.000)"
  expect transform_of(tab, ".ferns") == "translate(16.500 11.000)"

  // The fifth square within reach is rock.
  expect tab.count(css(".moss")) == 4
}

test "a button, a key and an arrow in the picture each make one wriggle" {
  tab = open_tab("/")
  tab.click("Splay the front leg")
  wait(1s)
  expect tab.is_visible("Straighten the front leg")
  play(tab, "x")
  expect tab.is_visible("Splay the front leg")
  tab.click(css(".handle-neck_to_belly"))
  wait(1s)
  expect transform_of(tab, ".head") == "translate(4.000 1.000)"
  expect text_of(tab, "#wriggles") == "3"
}

test "an arrow lies in its part's path, and points the way that it goes" {
  tab = open_tab("/")
  expect transform_of(tab, ".handle-tail_to_back") == "translate(9.500 1.500)"
  expect transform_of(tab, ".handle-tail_to_back path") == "rotate(45)"
  expect tab.count(css(".handle")) == 4
}

test "a refused move says why, and isn't counted" {
  tab = open_tab("/")
  play(tab, "w")
  expect text_of(tab, ".commentary") == "The tail goes no further that way."
  play(tab, "z")
  expect text_of(tab, ".commentary") == "The tail is in the way of the hind leg."
  expect text_of(tab, "#wriggles") == "0" and tab.is_disabled("Undo")
}

test "Undo takes back a wriggle, or a restart" {
  tab = open_tab("/")
  play(tab, "x q q")
  tumbled = transform_of(tab, ".dinosaur")
  expect tumbled != on_its_back
  tab.click("Restart")
  expect transform_of(tab, ".dinosaur") == on_its_back and text_of(tab, "#wriggles") == "0"
  tab.click("Undo")
  expect transform_of(tab, ".dinosaur") == tumbled and text_of(tab, "#wriggles") == "3"
  play(tab, "u")
  expect transform_of(tab, ".dinosaur") == on_its_back and text_of(tab, "#wriggles") == "2"
}
