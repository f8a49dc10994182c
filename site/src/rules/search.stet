// Finds the fewest wriggles to the ferns, breadth first. It works a position at a time, so that the
// page can go on drawing meanwhile.
import ./animal { Placement }
import ./ferns { is_home, is_shortest_way, leads_home, near_feet, replayed, stands_by }
import ./grid { Cell }
import ./pose { Move, Pose, all_moves }
import ./scene { Scene }
import ./swing { swing }
import ./wriggle { scene_after, settle }

part proofs/search
part survey

pub type Finding = route(List<Move>) | dead_end

// All that can differ between two scenes in one gully.
pub data Position { placement: Placement, pose: Pose, boulders: List<Cell> }

pub fn Position.new(scene: Scene) -> Position {
  Position {
    placement: scene.animal.placement,
    pose: scene.animal.pose,
    boulders: scene.ground.boulders,
  }
}

data Lead { scene: Scene, moves: List<Move> }

// A route leads home, and no series of wriggles does so in fewer. At a dead end, none does at all.
pub spec fn Finding.is_true_of(self, start: Scene, goal: Cell) -> Bool {
  match self {
    :route(route) => is_shortest_way(route, start, goal)
    :dead_end => every moves: List<Move> { not leads_home(moves, start, goal) }
  }
}

pub type Search {
  pub readonly goal: Cell,
  leads: Deque<Lead>,
  seen: Set<Position>,
  settled: Set<Position>,
  pub readonly start: ProofOnly<Scene>,
  trail: ProofOnly<List<Lead>>,  // Every lead that there has been, in order.
}
  claim @leads.size <= @trail.size and @leads.items() == @trail[@trail.size - @leads.size..]
  claim is_genuine(@trail, @start)
  claim is_breadth_first(@trail, @trail.size - @leads.size)
  claim is_followed_up(@trail, @trail.size - @leads.size, @goal)
  claim has_all_seen(@trail, @seen)
  claim has_all_settled(@trail, @settled, @start)

// How many leads it has followed up.
spec fn Search.done(self) -> Int { @trail.size - @leads.size }

pub fn Search.new(start: Scene, goal: Cell) -> Search {
  claim result.start == start and result.goal == goal

  var leads = Deque<Lead>()
  leads.push_back(Lead { scene: start, moves: [] })
  spec first = leads[0]
  Search {
    goal,
    leads,
    seen: Set.of([Position(start)]),
    settled: Set<Position>(),
    start: proof_only(start),
    trail: proof_only([first]),
  }
}

// Looks at one more position. It gives none until it has an answer, and then keeps giving that.
pub fn Search.advance(edit self) -> Finding? {
  claim if result is some(finding) { finding.is_true_of(@start, @goal) }
  claim @start == old @start and @goal == old @goal
  claim @done() <= old @done() + 1 and @done() <= (old @trail).size
  claim every i, lead in old @trail { i < @trail.size and @trail[i] == lead }

  spec done = @trail.size - @leads.size
  proof no_way_is_missed(@trail, done, @start, @goal)
  nearest = @leads.first() else return Finding.dead_end
  prove nearest == @trail[done]
  if is_home(nearest.scene, @goal) { return Finding.route(nearest.moves) }

  lead = @leads.remove(0)
  for tried, move in all_moves {
    invariant @leads.size == @trail.size - done - 1 and @leads.items() == @trail[done + 1..]
    invariant @trail[done] == lead
    invariant is_genuine(@trail, @start)
    invariant is_breadth_first(@trail, done)
    invariant is_followed_up(@trail, done, @goal)
    invariant has_all_seen(@trail, @seen)
    invariant has_all_settled(@trail, @settled, @start)
    invariant every i in 0..tried { has_sequel(@trail, lead, all_moves[i]) }

    swung = swing(lead.scene, move) catch _ { continue }

    // Settling is the slow part, and many swings end alike.
    if not @settled.add(Position(swung.to)) {
      prove has_sequel(@trail, lead, move)
      continue
    }

    next = settle(swung.to).rest.scene
    prove scene_after(lead.scene, move) == next
    proof position_decides(swung.to)
    proof position_decides(next)
    if @seen.add(Position(next)) {
      sequel = Lead { scene: next, moves: lead.moves + [move] }
      @trail = proof_only(@trail + [sequel])
      @leads.push_back(sequel)
    }

    prove reaches(@trail, next, lead.moves.size + 1)
  }

  prove every move: Move { has_sequel(@trail, lead, move) } by { is_listed(move) }
  none
}

// There's no position left to look at, so its next answer is a dead end.
pub fn Search.is_exhausted(self) -> Bool { @leads.is_empty() }

pub fn Search.finish(take self) -> Finding {
  claim result.is_true_of(old @start, old @goal)

  loop {
    if @advance() is some(finding) { return finding }
  }
}
