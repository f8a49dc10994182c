// Follows a quarter turn over an edge, a few degrees at a time. The animal knocks loose boulders
// out of its way and rides up over anything else, but it can't roll uphill.
import ./animal { Animal, Placement }
import ./balance { Edge }
import ./boulders { Run, are_moved_by, knock }
import ./grid { Cell }
import ./ground { Ground }
import ./scene { Scene, place }
import ./tilt { Tilt, half, is_clear, whole }

// The frames are closer at the end, where squares slip into gaps that they fit exactly.
const angles = List.filled_by(29, index => 3 * (index + 1)) + [88, 89, 90]

const lift_step = whole / 20

// Rock that would lift it by more than this in one frame is a wall.
const steepest_lift = 8 * lift_step

// The swing of the roll can carry its center of weight this far above where it began.
const heave = half

// One moment of a tip. `runs` has the boulders that are knocked then, and `boulders` has where all
// of them end up.
pub data Frame { tilt: Tilt, boulders: List<Cell>, runs: List<Run> = [] }

// The frame has the animal turned outward over the edge, and clear of the rock and the boulders.
pub spec fn is_lawful(frame: Frame, scene: Scene, edge: Edge) -> Bool {
  frame.tilt.pivot == edge.corner
    and edge.side.outward(frame.tilt.degrees) > 0
    and is_clear(frame.tilt, scene.animal, Ground { ..scene.ground, boulders: frame.boulders })
}

// It turns by at most three degrees from one frame to the next, so that it can't leap through rock.
pub spec fn is_gradual(frames: [Frame], edge: Edge) -> Bool {
  every i, frame in frames {
    earlier = if i == 0 { 0 } else { frames[i - 1].tilt.degrees }
    0 < (frame.tilt.degrees - earlier) * edge.side.sign <= 3
  }
}

// Each frame has the boulders of the one before, and the first has the scene's. They differ only by
// that frame's runs.
pub spec fn keeps_boulders(frames: [Frame], scene: Scene, edge: Edge) -> Bool {
  every i, frame in frames {
    if i == 0 {
      follows(frame, scene.ground.boulders, 0, scene, edge)
    } else {
      follows(frame, frames[i - 1].boulders, frames[i - 1].tilt.lift, scene, edge)
    }
  }
}

// A boulder runs only if the animal strikes it, as it turns into this frame at its earlier lift.
spec fn follows(frame: Frame, boulders: [Cell], lift: Int, scene: Scene, edge: Edge) -> Bool {
  are_moved_by(frame.runs, boulders, frame.boulders, scene.ground, edge.side)
    and every run in frame.runs {
      Tilt { ..frame.tilt, lift }.strikes(scene.animal, run.path[0])
    }
}

// The frames of a roll in which it also skids forward by `skid` squares, or none if that's blocked.
pub fn roll_frames(scene: Scene, edge: Edge, skid: Int) -> List<Frame>? {
  claim if result is some(all) {
    every frame in all { is_lawful(frame, scene, edge) }
  }

  claim if result is some(all) { keeps_boulders(all, scene, edge) }
  claim if result is some(all) {
    is_gradual(all, edge) and all.last()?.tilt.degrees == 90 * edge.side.sign
  }

  var frames = List<Frame>()
  var last = Frame { tilt: Tilt { pivot: edge.corner }, boulders: scene.ground.boulders }
  for count, degrees in angles {
    // Each frame takes its tilt from ride, which only gives one that is clear.
    invariant every frame in frames { is_lawful(frame, scene, edge) }
    invariant frames.size == count
    invariant every i, frame in frames { frame.tilt.degrees == angles[i] * edge.side.sign }
    invariant if frames.is_empty() {
      last.boulders == scene.ground.boulders and last.tilt.lift == 0
    } else {
      last == frames[frames.size - 1]
    }

    wanted = Tilt {
      pivot: edge.corner,
      degrees: edge.side.outward(degrees),
      slide: edge.side.outward(skid * whole * degrees / 90),
      lift: last.tilt.lift,
    }

    (boulders, runs) = knock_boulders(scene, edge, last, wanted)
    tilt = try ride(scene.animal, scene.ground.with_boulders(boulders), wanted)
    last = Frame { tilt, boulders, runs }
    frames.push(last)
  }

  frames
}

// Knocks each boulder beyond the edge that the animal would strike, unless it would roll into the
// animal.
fn knock_boulders(scene: Scene, edge: Edge, last: Frame, wanted: Tilt) -> (List<Cell>, List<Run>) {
  claim are_moved_by(result.1, last.boulders, result.0, scene.ground, edge.side)
  claim every run in result.1 { wanted.strikes(scene.animal, run.path[0]) }

  var ground = scene.ground.with_boulders(last.boulders)
  var runs = List<Run>()
  for index, boulder in last.boulders {
    invariant every run in runs { run.boulder < index }
    invariant every later in index..last.boulders.size {
      ground.boulders[later] == last.boulders[later]
    }

    invariant are_moved_by(runs, last.boulders, ground.boulders, scene.ground, edge.side)

    is_ahead = (boulder.x >= edge.corner.x) == (edge.side == :right)
    if not (is_ahead and wanted.strikes(scene.animal, boulder)) { continue }
    run = knock(ground, index, edge.side) else continue
    if run.path.any(cell => last.tilt.strikes(scene.animal, cell)) { continue }
    ground.boulders[index] = run.end()
    runs.push(run)
  }

  (ground.boulders, runs)
}

// Raises or lowers the tilted animal until it just clears the ground.
fn ride(animal: Animal, ground: Ground, wanted: Tilt) -> Tilt? {
  claim if result is some(found) {
    is_clear(found, animal, ground) and found == Tilt { ..wanted, lift: found.lift }
  }

  if wanted.fits(animal, ground) { return sink(animal, ground, wanted) }
  headroom = depth(animal, wanted) - depth(animal, Tilt { pivot: wanted.pivot })
  weight = animal.squares.sum(square => square.weight)
  for rise in lift_step..=min(steepest_lift, headroom.floor_div(weight) + heave) by lift_step {
    raised = Tilt { ..wanted, lift: wanted.lift + rise }
    if raised.fits(animal, ground) { return raised }
  }

  none
}

fn sink(animal: Animal, ground: Ground, from: Tilt) -> Tilt {
  var lift = from.lift
  while lift > 0 and Tilt { ..from, lift: lift - lift_step }.fits(animal, ground) {
    lift -= lift_step
  }

  Tilt { ..from, lift }
}

// How far down the center of weight is, times the animal's weight.
fn depth(animal: Animal, tilt: Tilt) -> Int {
  animal.squares.sum(square => square.weight * tilt.carry(square.cell).y)
}

// Where the last frame of a roll leaves the animal, back on the grid.
pub fn landing(scene: Scene, edge: Edge, frame: Frame) -> Scene? {
  claim if result is some(after) { is_landing(after, scene, edge, frame) }

  before = scene.animal.placement
  origin = frame.tilt.carry(before.origin)
  placement = Placement {
    origin: Cell(origin.x.floor_div(whole), origin.y.floor_div(whole)),
    turns: (before.turns + edge.side.sign).floor_mod(4),
    facing: before.facing,
  }

  place(scene.ground.with_boulders(frame.boulders), Animal(placement, scene.animal.pose))
}

// The animal has turned a quarter toward the edge's side, and its origin is in the cell that the
// frame carried it to. The boulders are the frame's.
pub spec fn is_landing(after: Scene, scene: Scene, edge: Edge, frame: Frame) -> Bool {
  (from, to) = (scene.animal.placement, after.animal.placement)
  carried = frame.tilt.carry(from.origin)
  after.ground.boulders == frame.boulders
    and after.ground.has_rock_of(scene.ground)
    and after.animal.pose == scene.animal.pose
    and to.facing == from.facing
    and to.turns == (from.turns + if edge.side == :right { 1 } else { 3 }) % 4
    and 0 <= carried.x - whole * to.origin.x < whole
    and 0 <= carried.y - whole * to.origin.y < whole
}
