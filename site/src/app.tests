import test_tabs { css, open_tab }

with test_tabs

test "the first gully shows the animal on its back, and moss by the ferns" {
  tab = open_tab("/")
  expect tab.attribute(css(".dinosaur"), "transform")
    == "translate(7.500 4.500) rotate(180.0) scale(1 1)"
  expect tab.attribute(css(".club"), "transform") == "translate(-1.000 2.000)"
  expect tab.attribute(css(".head"), "transform") == "translate(4.000 -1.000)"
  expect tab.attribute(css(".ferns"), "transform") == "translate(15.500 11.000)"

  // The fifth square within reach is rock.
  expect tab.count(css(".moss")) == 4
}
