import random
import ./filming { depth_in_boulders, depth_of_boulders, expect_sound_film, hairline }
import ../controls { Control }
import ../rules/animal { Animal, Placement }
import ../rules/design { read_link }
import ../rules/drafting { copy_of, painted, par_of }
import ../rules/faults { start_of }
import ../rules/grid { Side }
import ../rules/ground { Ground }
import ../rules/layout { Layout, most_boulders }
import ../rules/pose { Pose, all_moves }
import ../rules/scene { place }
import ../rules/wriggle { settle, wriggle }

fn linked(link: Str) -> Layout { read_link(link)?.layout else panic("the link can't be read") }

// Films each key's wriggle, and gives the squares on which the boulders come to rest.
fn play(layout: Layout, keys: Str) -> List<(Int, Int)> {
  var rest = start_of(layout)
  for key in keys.words() {
    control = Control.all.first_where(it => it.keys == key) else panic("that's no wriggle's key")
    outcome = wriggle(rest.scene, control.move(rest.scene.animal.pose))
    expect_sound_film(rest, outcome)
    rest = outcome.rest
  }

  rest.scene.ground.boulders.map(cell => (cell.x, cell.y)).sorted()
}

test "two boulders that go down the same stairs don't roll as one" {
  set_time_limit(120s)
  stairs = linked(
    "g=BlN0YWlycyASHhEFBQEAAgICAAAAAAAAAAAAAAAAAAAAAAAAAAAAAAAAAAAAAH8AAAD_AAAA_wMAAP8HAAD_BwAA_wcAAP"
      + "8fAAD_HwAA__8AAP__DwD__z8ACQgQDxUQ=eaa9776e"
  )

  expect play(stairs, "w a w w w q q q q s") == [(29, 17), (30, 17), (31, 17)]
  expect par_of(stairs) == 26
}

test "a boulder goes through neither the club nor one that has stopped" {
  set_time_limit(120s)
  stairs = linked(
    "g=BlN0YWlycyASHBEGBwAGAgICAAAAAAAAAAAAAAAAAAAAAAAAAAAAAAAAAAAAAAAAAAAAAAAAfwAAAH8AAAB_AAAA_x8AAP"
      + "8fAAD_fwAA_38AAP__AQD__wEACwsMCw0NERAREQ=e4e7c9f0"
  )

  expect play(stairs, "q q q w w w w q q") == [(17, 17), (28, 17), (29, 17), (30, 17), (31, 17)]
  expect par_of(stairs) == 21
}

test "the head stays out of a boulder that it has knocked" {
  overhang = painted(painted(copy_of(10), 11, 13, :boulder), 11, 12, :boulder)
  expect play(overhang, "w s x z q") == [(3, 14), (11, 13)]
  expect par_of(overhang) == 12
}

test "down any stairs, nothing is drawn passing through a boulder" {
  set_time_limit(300s)
  try_knocks(each(0..8), (before, outcome) => expect_sound_film(before, outcome))
}

test "a tumble is held up only if something would otherwise be drawn in a boulder" {
  set_time_limit(300s)
  try_knocks(each(0..8), (before, outcome) => {
    hasty = Film.hasty(before, outcome)
    if Film(before, outcome) != hasty { expect shows_overlap(hasty) }
  })
}

// The milliseconds until each film is over, added up for each seed's tumbles.
const running_times = [389526, 388433, 383984, 398764, 395271, 403213, 390280, 392909]

test "the tumbles down stairs keep their pace" {
  set_time_limit(300s)
  seed = each(0..8)
  var total = 0
  try_knocks(seed, (before, outcome) => {
    film = Film(before, outcome)
    var time = 0
    while not film.is_over(F64(time)) { time += 1 }
    total += time
  })

  expect total == running_times[seed]
}

fn shows_overlap(film: Film) -> Bool {
  var time = 0.0
  while not film.is_over(time) {
    shot = film.shot(time)
    if max(depth_in_boulders(shot), depth_of_boulders(shot)) > hairline { return true }
    time += 0.25
  }

  false
}

// Drops the animal on random stairs and wriggles it, until enough tumbles have knocked a boulder.
fn try_knocks(seed: Int, look: fn(Rest, Outcome)) {
  var dice = random.new(seed)
  var count = 0
  while count < 250 {
    ground = random_stairs(edit dice)
    for x in 5..ground.width - 5 by 2 {
      facing = Side.all[dice.below(2)]
      animal = Animal(Placement { origin: Cell(x, -6), turns: dice.below(4), facing }, Pose {})
      var rest = settle(place(ground, animal) else panic("the sky is empty")).rest
      for _ in 0..20 {
        outcome = wriggle(rest.scene, all_moves[dice.below(all_moves.size)]) catch _ { continue }
        if outcome.rest.scene.ground.boulders != rest.scene.ground.boulders {
          look(rest, outcome)
          count += 1
        }

        rest = outcome.rest
      }
    }
  }
}

// They fill the largest map, go down to either side, and have the odd step up and pile of boulders.
fn random_stairs(edit dice: random.Rng) -> Ground {
  var columns = List<Text>()
  var height = 8 + dice.below(7)
  while columns.size < 32 {
    columns.extend(List.filled(1 + dice.below(5), "#".repeat(height)))
    height = (height + [-3, -2, -2, -1, -1, -1, -1, 1][dice.below(8)]).clamp(0, 14)
  }

  columns.truncate(32)
  first = 4 + dice.below(10)
  for _ in 0..most_boulders { columns[first + dice.below(14)].add("o") }
  if dice.below(2) == 0 { columns.reverse() }
  rows =
    List.filled_by(18, y => columns.map(it => "{Char(it.pad_end(18, fill: '.')[17 - y])}").join(""))
  Ground(rows.join("\n"))
}
