// The figures here were worked out by hand for the first gully. The animal weighs 28, and lies on a
// ledge that ends at x = 7.
import test_tabs { css, open_tab }
import ./reading { play, text_of, transform_of }

with test_tabs

test "the balance point, the supports and the margin are marked" {
  tab = open_tab("/")

  // Across: trunk 72, feet 12, neck 3.5, head 7, tail 17 and club 76.5 make 188.
  // Down: trunk 54, feet 5, neck 4.5, head 11, tail 8 and club 22.5 make 105.
  expect transform_of(tab, ".balance-point") == "translate(6.714 3.750)"
  expect text_of(tab, "#margin") == "Balance: 0.29 squares inside the right edge"
  expect transform_of(tab, ".close-up") == "translate(-0.486 -0.620)"

  // Its head and three squares of its shell are on the ledge.
  expect tab.count(css(".support")) == 4
  expect tab.attribute(css(".span"), "d") == "M3.000 6.000V6.55H7V6"
  expect tab.attribute(css(".footing .plumb"), "d") == "M6.714 3.750V6.25"

  play(tab, "s")
  expect text_of(tab, "#margin") == "Balance: 0.36 squares inside the right edge"
  expect tab.attribute(css(".span"), "d") == "M4.000 6.000V6.55H7V6"
}

test "pointing at a wriggle shows where it would put the balance, without making it" {
  tab = open_tab("/")
  tab.hover("Swing the tail toward the back")
  expect text_of(tab, "#forecast") == "Next: 0.07 squares past the right edge"
  expect transform_of(tab, ".forecast.over circle") == "translate(7.071 4.107)"
  expect tab.count(css(".forecast rect")) == 2 and text_of(tab, "#wriggles") == "0"

  tab.hover("Swing the tail toward the belly")
  expect text_of(tab, "#forecast") == "" and tab.count(css(".forecast")) == 0

  tab.focus("Splay the front leg")
  expect text_of(tab, "#forecast") == "Next: 0.32 squares inside the right edge"
}
