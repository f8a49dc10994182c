// These compare the search with a plain chart of each gully, which shares only the rules with it.
import ./gullies
import ./rules/ferns { is_home, solves }
import ./rules/gully { Gully }
import ./rules/pose { Move, Part, Way }
import ./rules/scene { Scene }
import ./rules/search { Search }
import ./rules/wriggle { wriggle }

test "from every position that can be reached, a hint is a shortest way, and a dead end is real" {
  set_time_limit(600s)
  gully = gullies.all[each(0..gullies.all.size)]
  for spot in chart(gully) {
    match Search(spot.scene, gully.course.ferns).finish() {
      :route(moves) =>
        expect spot.distance == moves.size and solves(spot.scene, gully.course.ferns, moves)
      :dead_end => expect spot.distance is none
    }
  }
}

test "the chart reaches dead ends, and positions that are further from home than any start" {
  spots = chart(gullies.all[2])
  expect spots.count(spot => spot.distance is none) == 4
  expect spots.filter_map(spot => spot.distance).max() == 20
}

// `exits` has the spots that one wriggle leads to, and `distance` the fewest that lead home.
data Spot { scene: Scene, exits: List<Int> = [], distance: Int? = none }

fn chart(gully: Gully) -> List<Spot> {
  var spots: List<Spot> = [Spot { scene: gully.course.start.scene }]
  var at = 0
  while at < spots.size {
    if is_home(spots[at].scene, gully.course.ferns) {
      spots[at].distance = 0
    } else {
      add_exits(edit spots, at)
    }

    at += 1
  }

  for distance in 0..spots.size {
    for i in 0..spots.size {
      if spots[i].distance is none
          and spots[i].exits.any(exit => spots[exit].distance == distance) {
        spots[i].distance = distance + 1
      }
    }
  }

  spots
}

fn add_exits(edit spots: List<Spot>, at: Int) {
  for part in Part.all {
    for way in Way.all {
      outcome = wriggle(spots[at].scene, Move { part, way }) catch _ { continue }
      exit = spots.find_where(spot => spot.scene == outcome.rest.scene) else spots.size
      if exit == spots.size { spots.push(Spot { scene: outcome.rest.scene }) }
      spots[at].exits.push(exit)
    }
  }
}
