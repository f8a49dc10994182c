import ../gullies
import ./drafting { copy_of, far_ferns, labyrinth, nearer_brink, painted, par_of, verdict_on }
import ./faults { start_of, suits_ferns }
import ./search { Coverage, Survey }
import ./grid { Cell }
import ./scene { Scene }
import ./pose { all_moves }
import ./wriggle { scene_after }

test "a copy of any of the twelve has its par" {
  number = each(1..=12)
  expect par_of(copy_of(number)) == gullies.all[number - 1].par()
}

expect par_of(far_ferns()) == 10 and par_of(nearer_brink()) == 2
expect verdict_on(painted(far_ferns(), 8, 9, :air)) is :no_way_home
expect verdict_on(Layout { ..copy_of(1), ferns: Cell(17, 10) }) is :no_way_home
expect verdict_on(Layout.blank(20, 12)) is :no_way_home
expect verdict_on(Layout.blank(32, 18)) is :no_way_home

test "it's too big only if there are more positions than the limit, and none in it is home" {
  layout = painted(far_ferns(), 8, 9, :air)
  var scenes: List<Scene> = [course_of(layout).start.scene]
  var at = 0
  while at < scenes.size {
    for next in all_moves.filter_map(move => scene_after(scenes[at], move)) {
      if not scenes.has(next) { scenes.push(next) }
    }

    at += 1
  }

  expect verdict_on(layout, limit: scenes.size) is :no_way_home
  expect verdict_on(layout, limit: scenes.size - 1) is :too_big
  expect verdict_on(far_ferns(), limit: 20) is :too_big and par_of(nearer_brink(), limit: 20) == 2
}

test "10,000 positions don't settle the labyrinth" {
  set_time_limit(120s)
  expect verdict_on(labyrinth()) is :too_big
}

// The squares that suit the ferns and would give a way home, with their pars.
fn surveyed(layout: Layout, limit: Int) -> (Map<Cell, Int>, Coverage) {
  start = start_of(layout) catch _ { panic("it has a fault") }
  var survey = Survey(start.scene, limit)
  loop {
    coverage = survey.advance() else continue
    return (survey.pars.filter((cell, _) => suits_ferns(start, cell)), coverage)
  }
}

test "a survey gives each square the par that a check of it would, within any limit" {
  set_time_limit(120s)
  (layout, limit) = (copy_of(each(1, 2, 3, 7)), each(60, most_positions))
  (pars, _) = surveyed(layout, limit)
  for y in 0..layout.height() {
    for x in 0..layout.width() {
      moved = Layout { ..layout, ferns: Cell(x, y) }
      _ = course_of(moved) catch _ { continue }
      expect pars.get(Cell(x, y)) == par_of(moved, limit: limit)
    }
  }
}

test "a survey says whether the limit cut it short" {
  (pars, coverage) = surveyed(copy_of(3), most_positions)
  expect coverage == :whole and pars.size == 6
  expect surveyed(copy_of(3), 60).1 == :cut_short
}
