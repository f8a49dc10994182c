// One search that finds the par for ferns on any square. It looks at the positions in the same
// order as a search for one square does, so the two agree on what's within a limit.
part of search

// No foot can be within reach of this, so a search for it goes through every position.
const nowhere = Cell(-9, 0)

pub type Survey { search: Search, pub readonly pars: Map<Cell, Int>, positions_left: Int }
  claim @search.goal == nowhere
  // Each square that it has found has a way home, and the par given is the fewest wriggles.
  claim every cell, par in @pars { is_par(par, @search.start, cell) }
  claim every cell: Cell {
    @pars.has(cell) or every i in 0..@search.done() { not stands_by(@search.trail[i].scene, cell) }
  }

spec fn is_par(par: Int, start: Scene, ferns: Cell) -> Bool {
  any route: List<Move> { route.size == par and is_shortest_way(route, start, ferns) }
}

pub fn Survey.new(start: Scene, limit: Int) -> Survey {
  claim result.search.start == start

  Survey { search: Search(start, nowhere), pars: Map(), positions_left: limit }
}

pub type Coverage = whole | cut_short

// Looks at one more position. It gives none until it's over.
pub fn Survey.advance(edit self) -> Coverage? {
  claim @search.start == old @search.start

  // Unless it's cut short, it misses no square that has a way home.
  claim if result == Coverage.whole {
    every cell: Cell {
      @pars.has(cell) or every moves: List<Move> { not leads_home(moves, @search.start, cell) }
    }
  }

  spec (trail, done, start) = (@search.trail, @search.done(), @search.start)
  prove every cell: Cell {
    @pars.has(cell) or every moves: List<Move> {
      if leads_home(moves, start, cell) {
        done < trail.size and trail[done].moves.size <= moves.size
      }
    }
  } by {
    if not @pars.has(cell) { no_way_is_missed(trail, done, start, cell) }
  }

  nearest = @search.leads.first() else return Coverage.whole
  prove nearest == trail[done]
  if @positions_left <= 0 { return Coverage.cut_short }
  @positions_left -= 1
  cells = near_feet(nearest.scene)
  for at, cell in cells {
    invariant every known, _ in old @pars { @pars.has(known) }
    invariant every i in 0..at { @pars.has(cells[i]) }
    invariant every known, par in @pars { is_par(par, start, known) }

    if not @pars.has(cell) {
      prove is_shortest_way(nearest.moves, start, cell)
      @pars[cell] = nearest.moves.size
    }
  }

  _ = @search.advance()
  none
}
