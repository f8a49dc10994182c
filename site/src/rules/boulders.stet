// What happens to a boulder that the tumbling animal strikes.
import ./grid { Cell, Side }
import ./ground { Ground }

// A boulder's journey, from the cell where it lay to the one where it stops. `boulder` is its index
// in the Ground.
pub data Run { boulder: Int, path: List<Cell> }

// A boulder drops whenever it can, and otherwise rolls on, until something is in its way. It isn't
// loose if it has nowhere to go, or if another lies on top of it.
pub fn knock(ground: Ground, boulder: Int, side: Side) -> Run? {
  claim if result is some(run) {
    run.path.size >= 2 and every i in 1..run.path.size { not ground.is_solid(run.path[i]) }
  }

  var at = ground.boulders[boulder]
  if ground.boulders.has(at.above()) { return none }
  var path: List<Cell> = [at]
  while next_cell(ground, at, side) is some(next) {
    path.push(next)
    at = next
  }

  if path.size == 1 { none } else { Run { boulder, path } }
}

fn next_cell(ground: Ground, at: Cell, side: Side) -> Cell? {
  [at.below(), at.moved(side.sign, 0)].first_where(cell => not ground.is_solid(cell))
}

pub fn Run.end(self) -> Cell { @path[@path.size - 1] }
