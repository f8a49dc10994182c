import ../gullies
import ./drafting { copy_of, far_ferns, nearer_brink, painted, par_of, verdict_on }
import ./grid { Cell }
import ./scene { Scene }
import ./pose { all_moves }
import ./wriggle { scene_after }

test "a copy of any of the twelve has its par" {
  number = each(1..=12)
  expect par_of(copy_of(number)) == gullies.all[number - 1].par()
}

expect par_of(far_ferns()) == 10 and par_of(nearer_brink()) == 2
expect verdict_on(painted(far_ferns(), 8, 9, :air)) is :no_way_home
expect verdict_on(Layout { ..copy_of(1), ferns: Cell(17, 10) }) is :no_way_home
expect verdict_on(Layout.blank(20, 12)) is :no_way_home
expect verdict_on(Layout.blank(32, 18)) is :no_way_home

test "it's too big only if there are more positions than the limit, and none in it is home" {
  layout = painted(far_ferns(), 8, 9, :air)
  var scenes: List<Scene> = [course_of(layout).start.scene]
  var at = 0
  while at < scenes.size {
    for next in all_moves.filter_map(move => scene_after(scenes[at], move)) {
      if not scenes.has(next) { scenes.push(next) }
    }

    at += 1
  }

  expect verdict_on(layout, limit: scenes.size) is :no_way_home
  expect verdict_on(layout, limit: scenes.size - 1) is :too_big
  expect verdict_on(far_ferns(), limit: 20) is :too_big and par_of(nearer_brink(), limit: 20) == 2
}
