// Finds the fewest wriggles to the ferns, breadth first. It works a position at a time, so that the
// page can go on drawing meanwhile.
import ./animal { Placement }
import ./ferns { is_home }
import ./grid { Cell }
import ./pose { Move, Pose, all_moves }
import ./scene { Scene }
import ./swing { swing }
import ./wriggle { settle }

pub type Finding = route(List<Move>) | dead_end

// All that can differ between two scenes in one gully.
pub data Position { placement: Placement, pose: Pose, boulders: List<Cell> }

pub fn Position.new(scene: Scene) -> Position {
  Position {
    placement: scene.animal.placement,
    pose: scene.animal.pose,
    boulders: scene.ground.boulders,
  }
}

data Lead { scene: Scene, moves: List<Move> }

pub type Search { goal: Cell, leads: Deque<Lead>, seen: Set<Position>, settled: Set<Position> }

pub fn Search.new(start: Scene, goal: Cell) -> Search {
  var leads = Deque<Lead>()
  leads.push_back(Lead { scene: start, moves: [] })
  Search { goal, leads, seen: Set.of([Position(start)]), settled: Set<Position>() }
}

// Looks at one more position. It gives none until it has an answer.
pub fn Search.advance(edit self) -> Finding? {
  lead = @leads.pop_front() else return Finding.dead_end
  if is_home(lead.scene, @goal) { return Finding.route(lead.moves) }
  for move in all_moves {
    swung = swing(lead.scene, move) catch _ { continue }

    // Settling is the slow part, and many swings end alike.
    if not @settled.add(Position(swung.to)) { continue }
    next = settle(swung.to).rest.scene
    if @seen.add(Position(next)) {
      @leads.push_back(Lead { scene: next, moves: lead.moves + [move] })
    }
  }

  none
}

pub fn Search.finish(take self) -> Finding {
  loop {
    if @advance() is some(finding) { return finding }
  }
}
