// One search that finds the par for ferns on any square. It looks at the positions in the same
// order as a search for one square does, so the two agree on what's within a limit.
part of search

// No foot can be within reach of this, so a search for it goes through every position.
const nowhere = Cell(-9, 0)

pub type Survey { search: Search, pub readonly pars: Map<Cell, Int>, positions_left: Int }

pub fn Survey.new(start: Scene, limit: Int) -> Survey {
  Survey { search: Search(start, nowhere), pars: Map(), positions_left: limit }
}

pub type Coverage = whole | cut_short

// Looks at one more position. It gives none until it's over.
pub fn Survey.advance(edit self) -> Coverage? {
  nearest = @search.leads.first() else return Coverage.whole
  if @positions_left <= 0 { return Coverage.cut_short }
  @positions_left -= 1
  for cell in near_feet(nearest.scene) {
    if not @pars.has(cell) { @pars[cell] = nearest.moves.size }
  }

  _ = @search.advance()
  none
}
