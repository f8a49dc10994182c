// These try every wriggle from every position that a player can reach. They look at what would be
// drawn, with geometry of their own.
import ./drawing/figure { Figure }
import ./drawing/film { Film, Shot }
import ./drawing/filming { depth_in_rock, expect_sound_film, hairline, overlap }
import ./drawing/point { Point }
import ./exploring { try_every_wriggle }
import ./rules/ferns { is_home }
import ./rules/grid { Cell }
import ./rules/gully { Flaw }
import ./rules/search { Search }
import ./rules/staging { expect_sound_boulders, to_back, to_belly }
import ./rules/tilt { Tilt }
import ./rules/wriggle { wriggle }
import ./words

expect all.map(gully => gully.par()) == [3, 4, 4, 5, 6, 6, 8, 9, 9, 10, 12, 15]

// Scores are saved by name, so two gullies with one name would share theirs.
expect Set.of(all.map(gully => gully.name)).size == all.size

test "a gully can't be made with a solution that goes on after it's home" {
  brink = plans[0]
  expect Gully(Plan { ..brink, solution: "t- t- t-" }).par() == 3
  solution = each("t- t- t- n-", "t- t- t- t+ t-")
  expect Gully(Plan { ..brink, solution }) fails Flaw.unsolved
}

test "no gully can be solved in fewer wriggles than its solution takes" {
  gully = all[each(0..all.size)]
  :route(shortest) =
    Search(gully.course.start.scene, gully.course.ferns).finish() else panic("there's no route")
  expect shortest.size == gully.par()
}

test "every wriggle ends in a rest that looks right" {
  set_time_limit(120s)
  gully = all[each(0..all.size)]
  try_every_wriggle(gully, (_, outcome) => {
    expect_sound_boulders(outcome.rest.scene.ground, gully.course.start.scene.ground)
    expect outcome.rest.scene.animal.squares.all(square => square.cell.y >= 0)
    if outcome.rest.lean is some(tip) {
      figure = Shot(outcome.rest).figure
      beyond = figure.locate(figure.center).x - F64(tip.edge.corner.x)
      expect beyond * F64(tip.edge.side.sign) > 0.0
      expect not is_home(outcome.rest.scene, gully.course.ferns)
    }
  })
}

test "it's said to lean just when it's drawn at an angle" {
  set_time_limit(120s)
  try_every_wriggle(all[each(0..all.size)], (_, outcome) => {
    said = outcome.rest.lean.map(lean => words.describe_lean(lean)) else ""
    is_level = Shot(outcome.rest).figure.degrees == Figure(outcome.rest.scene.animal).degrees
    expect said.contains("leans") == not is_level
  })
}

test "what's marked is what the animal, as it's drawn, would run into with one more degree" {
  set_time_limit(120s)
  try_every_wriggle(all[each(0..all.size)], (_, outcome) => {
    (marked, ground) = (outcome.rest.obstacles(), outcome.rest.scene.ground)
    expect marked.is_empty() == (outcome.rest.lean is none)
    tip = outcome.rest.lean else return
    drawn = tip.tilt_after(tip.frames.size)
    further = Tilt { ..drawn, degrees: drawn.degrees + tip.edge.side.sign }
    figure = Figure(tip.scene.animal).tilted(further)
    for cell in marked {
      expect ground.is_solid(cell) and depth_in(cell, figure) > -hairline
    }

    for x in tip.edge.corner.x - 10..tip.edge.corner.x + 10 {
      for y in tip.edge.corner.y - 10..tip.edge.corner.y + 10 {
        cell = Cell(x, y)
        if ground.is_solid(cell) and not marked.has(cell) {
          expect depth_in(cell, figure) < hairline
        }
      }
    }
  })
}

fn depth_in(cell: Cell, figure: Figure) -> F64 {
  axis = Point(1.0, 0.0).turned(figure.degrees)
  depths =
    figure.squares.map(((own, _)) => overlap(axis, Point.middle_of(cell) - figure.locate(own)))
  depths.max() else panic("it has no squares")
}

test "between the rules' frames, nothing passes through anything else, and nothing jumps" {
  set_time_limit(300s)
  try_every_wriggle(
    all[each(0..all.size)],
    (before, outcome) => expect_sound_film(before, outcome, stride: 0.3),
  )
}

// The milliseconds that all of each gully's wriggles take together.
const running_times = [
  86153, 254619, 621658, 186080, 603098, 1093573, 780621, 417089, 752833, 730673, 815003, 661928,
]

test "the twelve's wriggles keep their pace" {
  set_time_limit(120s)
  index = each(0..all.size)
  var total = 0.0
  try_every_wriggle(all[index], (before, outcome) => total += Film(before, outcome).length())
  expect total.round() == F64(running_times[index])
}

test "a roll in Stepping Stone gets past the corner of a ledge without cutting into it" {
  var rest = all[6].course.start
  for move in [to_back(:tail), to_belly(:neck), to_belly(:neck), to_back(:neck)] {
    rest = wriggle(rest.scene, move).rest
  }

  film = Film(rest, wriggle(rest.scene, to_back(:front_leg)))
  var time = 0.0
  while not film.is_over(time) {
    expect depth_in_rock(film.shot(time)) < hairline
    time += 1.0
  }
}
