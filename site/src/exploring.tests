// Finds the ways that a player can go in a gully, for the other tests.
import ./controls { Control }
import ./rules/ferns { is_home }
import ./rules/gully { Gully }
import ./rules/pose { Move, all_moves }
import ./rules/search { Position }
import ./rules/wriggle { Outcome, Rest, wriggle }

pub fn control_for(move: Move) -> Control {
  Control.all.first_where(it => it.part == move.part and (it.way else move.way) == move.way)
    else panic("no control makes that move")
}

// Each rest that a player can reach, nearest first, with the keys that lead to it.
pub fn every_rest(gully: Gully) -> List<(Text, Rest)> {
  walk(gully, (_, _) => {})
}

// Looks at each wriggle that's allowed from each of those.
pub fn try_every_wriggle(gully: Gully, look: fn(Rest, Outcome)) { _ = walk(gully, look) }

fn walk(gully: Gully, look: fn(Rest, Outcome)) -> List<(Text, Rest)> {
  var found: List<(Text, Rest)> = [("", gully.course.start)]
  var seen = Set.of([Position(gully.course.start.scene)])
  var at = 0
  while at < found.size {
    (keys, rest) = copy found[at]
    at += 1
    if is_home(rest.scene, gully.course.ferns) { continue }
    for move in all_moves {
      outcome = wriggle(rest.scene, move) catch _ { continue }
      look(rest, outcome)
      if seen.add(Position(outcome.rest.scene)) {
        found.push(("{keys} {control_for(move).keys}", outcome.rest))
      }
    }
  }

  found
}
