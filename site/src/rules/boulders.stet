// What happens to a boulder that the tumbling animal strikes.
import ./grid { Cell, Side }
import ./ground { Ground }

// A boulder's journey, from the cell where it lay to the one where it stops. `boulder` is its index
// in the Ground.
pub data Run { boulder: Int, path: List<Cell> }

// A boulder drops whenever it can, and otherwise rolls on, until something is in its way. It isn't
// loose if it has nowhere to go, or if another lies on top of it.
pub fn knock(ground: Ground, boulder: Int, side: Side) -> Run? {
  require 0 <= boulder < ground.boulders.size
  claim if result is some(run) {
    run.path.size >= 2 and every i in 1..run.path.size { not ground.is_solid(run.path[i]) }
  }

  // It sets out from where it lay, skips no square, and goes on until it's held up and blocked.
  spec start = ground.boulders[boulder]
  claim if result is some(run) {
    run.boulder == boulder
      and run.path[0] == start
      and is_unbroken(run.path, side)
      and is_stopped(ground, run.end(), side)
  }

  // It never rolls across thin air.
  claim if result is some(run) {
    every i in 1..run.path.size {
      run.path[i].x == run.path[i - 1].x or ground.is_solid(run.path[i - 1].below())
    }
  }

  claim (result is none) == (ground.boulders.has(start.above()) or is_stopped(ground, start, side))

  var at = ground.boulders[boulder]
  if ground.boulders.has(at.above()) { return none }
  var path: List<Cell> = [at]
  while next_cell(ground, at, side) is some(next) {
    path.push(next)
    at = next
  }

  if path.size == 1 { none } else { Run { boulder, path } }
}

fn next_cell(ground: Ground, at: Cell, side: Side) -> Cell? {
  [at.below(), at.moved(side.sign, 0)].first_where(cell => not ground.is_solid(cell))
}

pub fn Run.end(self) -> Cell { @path[@path.size - 1] }

// Each square of the path is the one just below the last, or the next one toward this side.
pub spec fn is_unbroken(path: [Cell], side: Side) -> Bool {
  every i in 1..path.size {
    (across, down) = (path[i].x - path[i - 1].x, path[i].y - path[i - 1].y)
    (across == 0 and down == 1) or (across == side.sign and down == 0)
  }
}

spec fn is_stopped(ground: Ground, cell: Cell, side: Side) -> Bool {
  ground.is_solid(cell.below()) and ground.is_solid(cell.moved(side.sign, 0))
}

// The runs, made one after another, take the boulders from `before` to `after`. None is lost or
// added, and one that has no run stays where it is.
pub spec fn are_moved_by(
  runs: [Run],
  before: [Cell],
  after: [Cell],
  land: Ground,
  side: Side,
) -> Bool {
  after.size == before.size
    and (every i in 0..before.size {
      after[i] == before[i] or any run in runs { run.boulder == i }
    })
    and (every i in 1..runs.size { runs[i - 1].boulder < runs[i].boulder })
    and every run in runs { is_clear_run(run, before, after, land, side) }
}

// It meets no rock, and no boulder. Those that come earlier in the list have moved by then.
spec fn is_clear_run(run: Run, before: [Cell], after: [Cell], land: Ground, side: Side) -> Bool {
  (boulder, path) = (run.boulder, run.path)
  0 <= boulder < before.size
    and after.size == before.size
    and path.size >= 2
    and path[0] == before[boulder]
    and path[path.size - 1] == after[boulder]
    and is_unbroken(path, side)
    and every i in 1..path.size {
      not land.is_rock(path[i]) and every other in 0..before.size {
        path[i] != if other < boulder { after[other] } else { before[other] }
      }
    }
}
