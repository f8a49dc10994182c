// The figures here were worked out by hand for the first gully. The animal weighs 28, and lies on a
// ledge that ends at x = 7.
import test_tabs { css, open_tab }
import ./reading { choose, open_muted, play, text_of, transform_of }

with test_tabs

test "the balance point, the supports and the margin are marked" {
  tab = open_muted()

  // Across: trunk 72, feet 12, neck 3.5, head 5, tail 17 and club 76.5 make 186.
  // Down: trunk 42, feet 3, neck 3.5, head 7, tail 6 and club 13.5 make 75.
  expect transform_of(tab, ".balance-point") == "translate(6.643 2.679)"
  expect text_of(tab, "#margin") == "Balance: 0.36 squares inside the right edge"
  expect transform_of(tab, ".close-up") == "translate(-0.607 -0.620)"
  expect tab.count(css(".support")) == 3
  expect tab.attribute(css(".span"), "d") == "M4.000 5.000V5.55H7V5"
  expect tab.attribute(css(".footing .plumb"), "d") == "M6.643 2.679V5.25"

  // Now its head is on the ledge too.
  play(tab, "a")
  expect text_of(tab, "#margin") == "Balance: 0.29 squares inside the right edge"
  expect tab.count(css(".support")) == 4
  expect tab.attribute(css(".span"), "d") == "M3.000 5.000V5.55H7V5"
}

test "pointing at a wriggle shows where it would put the balance, without making it" {
  tab = open_muted()
  play(tab, "q")
  expect text_of(tab, "#margin") == "Balance: exactly on the right edge"
  expect tab.count(css(".footing.over")) == 0

  tab.hover("Swing the tail toward the back")
  expect text_of(tab, "#forecast") == "Next: 0.32 squares past the right edge"
  expect transform_of(tab, ".forecast.over circle") == "translate(7.321 3.357)"
  expect tab.attribute(css(".forecast rect"), "x") == "10" and text_of(tab, "#wriggles") == "1"

  play(tab, "u")
  tab.hover("Swing the tail toward the belly")
  expect text_of(tab, "#forecast") == "" and tab.count(css(".forecast")) == 0

  tab.focus("Splay the front leg")
  expect text_of(tab, "#forecast") == "Next: 0.39 squares inside the right edge"
  expect tab.count(css(".forecast")) == 1 and tab.count(css(".forecast.over")) == 0
}

test "the squares and their weights can be shown, and stay on after a reload" {
  tab = open_muted()
  expect tab.count(css(".squares rect")) == 0
  tab.click("Show its squares and weights")
  tab.reload()
  play(tab, "q")
  expect tab.count(css(".squares rect")) == 19 and text_of(tab, ".heavy") == "9|2"
  expect tab.attribute(css(".heavy", text: "9"), "transform") == "translate(9.500 2.500)"
}

test "the close-up turns round when the nearer edge is the left one" {
  tab = open_muted()
  expect transform_of(tab, ".gauge svg > g:first-child") == "scale(1 1)"
  choose(tab, 2)

  // The ledge starts at 14. Trunk 180, feet 31, neck 17.5, head 37, tail 24 and club 103.5
  // make 393.
  expect text_of(tab, "#margin") == "Balance: 0.04 squares inside the left edge"
  expect transform_of(tab, ".gauge svg > g:first-child") == "scale(-1 1)"
  expect transform_of(tab, ".close-up") == "translate(0.061 -0.620)"
}
