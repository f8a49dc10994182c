// These weigh the animal as it's drawn, in every frame, and expect the balance point there. They
// read only the page, and share no arithmetic with it.
import math { pi }
import test_tabs { BrowserTab, css, wait }
import ./reading { open_gully, play, transform_of }

with test_tabs

test "the balance point is at the center of weight in every frame of a tumble or a lean" {
  set_time_limit(120s)

  // It rolls and falls to the right, then to the left, and then leans and heaves itself level.
  (number, keys) = each((1, "q q q u r"), (2, "w w x s"), (10, "w s z q a w"))
  tab = open_gully(number)
  always(() => is_marked_at(tab, drawn_center(tab)), () => play(tab, keys))
}

test "the squares that are shown balance on the point too, all through a tumble" {
  set_time_limit(120s)
  tab = open_gully(2)
  tab.click("Show its squares and weights")
  tab.set_frame_rate(20)
  always(() => is_marked_at(tab, center_of_squares(tab)), () => play(tab, "w w x s"))
}

test "the balance point and its plumb line lean with the animal" {
  tab = open_gully(10)
  play(tab, "w s z q")

  // Level, its center is 25/28 to the right of its origin at (3.5, 10.5), and 16/28 below. It has
  // turned 36 degrees about (3, 13).
  expect transform_of(tab, ".balance-point") == "translate(5.260 12.258)"
  expect (tab.attribute(css(".footing .plumb"), "d") else "").starts_with("M5.260 12.258V")
}

data Lump { x: F64, y: F64, weight: F64 }

// The page rounds its angles to a tenth of a degree, and its lengths to a thousandth of a square.
const rounding = 0.005

fn is_marked_at(tab: BrowserTab, center: Lump) -> Bool {
  mark = lump_at(tab, ".balance-point", 0.0)
  tab.is_visible(css(".balance-point")) and (mark.x - center.x).hypot(mark.y - center.y) < rounding
}

fn drawn_center(tab: BrowserTab) -> Lump {
  club = lump_at(tab, ".club", 9.0)
  own = combined([
    Lump { x: 1.5, y: 0.0, weight: 14.0 },  // The trunk, with the roots of the tail and the neck.
    Lump { x: max(club.x, -2.0), y: club.y - club.y.clamp(-1.0, 1.0), weight: 1.0 },  // Mid-tail.
    club,
    lump_at(tab, ".head", 2.0),
    lump_at(tab, ".wrinkle + .foot", 1.0),
    lump_at(tab, ".foot + .foot", 1.0),
  ])

  [x, y, degrees, mirror, _] = numbers_of(tab, ".dinosaur") else panic("it has an odd transform")
  (cos, sin) = ((degrees * pi / 180.0).cos(), (degrees * pi / 180.0).sin())
  across = own.x * mirror
  Lump { ..own, x: x + across * cos - own.y * sin, y: y + across * sin + own.y * cos }
}

fn center_of_squares(tab: BrowserTab) -> Lump {
  weights = tab.texts(css(".squares text")).filter_map(text => text.to_float())
  combined(List.filled_by(19, i => lump_at(tab, ".squares > g:nth-child({i + 1})", weights[i])))
}

fn combined(lumps: [Lump]) -> Lump {
  weight = lumps.sum(lump => lump.weight)
  x = lumps.sum(lump => lump.x * lump.weight) / weight
  Lump { x, y: lumps.sum(lump => lump.y * lump.weight) / weight, weight }
}

fn lump_at(tab: BrowserTab, selector: Str, weight: F64) -> Lump {
  [x, y] = numbers_of(tab, selector) else panic("it has an odd transform")
  Lump { x, y, weight }
}

fn numbers_of(tab: BrowserTab, selector: Str) -> List<F64> {
  transform = transform_of(tab, selector) else panic("it has no transform")
  transform.replace("(", " ").replace(")", " ").words().list().filter_map(word => word.to_float())
}
