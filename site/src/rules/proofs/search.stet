// Why a search's finding is true. Its trail has every lead that it has made, and it has followed up
// the first `done` of them.
part of search

// The trail begins at the start, and each lead's moves do go from there to its scene.
spec fn is_genuine(trail: [Lead], start: Scene) -> Bool {
  reaches(trail, start, 0) and every lead in trail {
    replayed(start, lead.moves) == lead.scene and lead.scene.ground.has_rock_of(start.ground)
  }
}

// The leads never get shorter, and none is over a move longer than the next to be followed up.
spec fn is_breadth_first(trail: [Lead], done: Int) -> Bool {
  (every later in 0..trail.size {
    every earlier in 0..later { trail[earlier].moves.size <= trail[later].moves.size }
  })
    and every lead in trail {
      if 0 <= done < trail.size { lead.moves.size <= trail[done].moves.size + 1 }
    }
}

spec fn is_followed_up(trail: [Lead], done: Int, goal: Cell) -> Bool {
  done <= trail.size and every i in 0..done {
    not stands_by(trail[i].scene, goal) and every move: Move { has_sequel(trail, trail[i], move) }
  }
}

spec fn has_sequel(trail: [Lead], lead: Lead, move: Move) -> Bool {
  if scene_after(lead.scene, move) is some(next) {
    reaches(trail, next, lead.moves.size + 1)
  } else {
    true
  }
}

spec fn reaches(trail: [Lead], scene: Scene, most_moves: Int) -> Bool {
  any lead in trail { lead.scene == scene and lead.moves.size <= most_moves }
}

// These two say that nothing is lost by skipping a position that's in one of the sets.
spec fn has_all_seen(trail: [Lead], seen: Set<Position>) -> Bool {
  every position in seen {
    any lead in trail { Position(lead.scene) == position }
  }
}

spec fn has_all_settled(trail: [Lead], settled: Set<Position>, start: Scene) -> Bool {
  every scene: Scene {
    if scene.ground.has_rock_of(start.ground)
        and settled.has(Position(scene))
        and settle(scene) returns outcome {
      any lead in trail { lead.scene == outcome.rest.scene }
    }
  }
}

// A Position leaves out nothing that matters.
proof fn position_decides(scene: Scene) {
  claim every other: Scene {
    if other.ground.has_rock_of(scene.ground) and Position(other) == Position(scene) {
      other == scene
    }
  }
}

// Any way home has at least as many moves as the next lead, so with no lead left, there's none.
proof fn no_way_is_missed(trail: [Lead], done: Int, start: Scene, goal: Cell) {
  require 0 <= done <= trail.size
  require is_genuine(trail, start) and is_breadth_first(trail, done)
  require is_followed_up(trail, done, goal)
  claim every moves: List<Move> {
    if leads_home(moves, start, goal) { done < trail.size and trail[done].moves.size <= moves.size }
  } by {
    short_ways_are_on_the_trail(trail, done, start, goal, moves)
  }
}

proof fn short_ways_are_on_the_trail(
  trail: [Lead],
  done: Int,
  start: Scene,
  goal: Cell,
  moves: [Move],
) {
  require 0 <= done <= trail.size
  require is_genuine(trail, start) and is_breadth_first(trail, done)
  require is_followed_up(trail, done, goal)

  spec is_short = done == trail.size or moves.size <= trail[done].moves.size
  claim if is_short and replayed(start, moves) is some(end) { reaches(trail, end, moves.size) }

  if moves.size > 0 {
    short_ways_are_on_the_trail(trail, done, start, goal, moves[..moves.size - 1])
  }
}

proof fn is_listed(move: Move) { claim all_moves.has(move) }
