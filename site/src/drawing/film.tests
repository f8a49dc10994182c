import ./filming { expect_sound_film }
import ../controls { Control }
import ../rules/design { read_link }
import ../rules/drafting { copy_of, painted, par_of }
import ../rules/faults { start_of }
import ../rules/layout { Layout }
import ../rules/wriggle { wriggle }

fn linked(link: Str) -> Layout { read_link(link)?.layout else panic("the link can't be read") }

// Films each key's wriggle, and gives the squares on which the boulders come to rest.
fn play(layout: Layout, keys: Str) -> List<(Int, Int)> {
  var rest = start_of(layout)
  for key in keys.words() {
    control = Control.all.first_where(it => it.keys == key) else panic("that's no wriggle's key")
    outcome = wriggle(rest.scene, control.move(rest.scene.animal.pose))
    expect_sound_film(rest, outcome)
    rest = outcome.rest
  }

  rest.scene.ground.boulders.map(cell => (cell.x, cell.y)).sorted()
}

test "two boulders that go down the same stairs don't roll as one" {
  set_time_limit(120s)
  stairs = linked(
    "g=BlN0YWlycyASHhEFBQEAAgICAAAAAAAAAAAAAAAAAAAAAAAAAAAAAAAAAAAAAH8AAAD_AAAA_wMAAP8HAAD_BwAA_wcAAP"
      + "8fAAD_HwAA__8AAP__DwD__z8ACQgQDxUQ=eaa9776e"
  )

  expect play(stairs, "w a w w w q q q q s") == [(29, 17), (30, 17), (31, 17)]
  expect par_of(stairs) == 26
}

test "a boulder goes through neither the club nor one that has stopped" {
  set_time_limit(120s)
  stairs = linked(
    "g=BlN0YWlycyASHBEGBwAGAgICAAAAAAAAAAAAAAAAAAAAAAAAAAAAAAAAAAAAAAAAAAAAAAAAfwAAAH8AAAB_AAAA_x8AAP"
      + "8fAAD_fwAA_38AAP__AQD__wEACwsMCw0NERAREQ=e4e7c9f0"
  )

  expect play(stairs, "q q q w w w w q q") == [(17, 17), (28, 17), (29, 17), (30, 17), (31, 17)]
  expect par_of(stairs) == 21
}

test "the head stays out of a boulder that it has knocked" {
  overhang = painted(painted(copy_of(10), 11, 13, :boulder), 11, 12, :boulder)
  expect play(overhang, "w s x z q") == [(3, 14), (11, 13)]
  expect par_of(overhang) == 12
}
