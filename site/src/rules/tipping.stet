// Decides whether the animal stays put, rolls over or leans.
import ./balance { Edge, center_of_weight, is_outermost, is_overbalanced, passed_edge }
import ./grid { Cell }
import ./roll { Frame, is_gradual, is_landing, is_lawful, keeps_boulders, landing, roll_frames }
import ./scene { Scene }
import ./tilt { Tilt, is_clear }

// If there's no room for a clean roll, it tries skidding a square forward, and then a square back.
const skids = [0, 1, -1]

// The animal tips out of `scene`, over `edge`. The page draws it at an angle only from one of
// these.
pub type Tip {
  pub readonly scene: Scene,
  pub readonly edge: Edge,
  pub readonly frames: List<Frame>,
}
  // It tips only when its center of weight lies beyond its outermost support.
  claim is_overbalanced(@scene, @edge.side)
  // It pivots on that support's top outer corner.
  claim is_outermost(@scene, @edge)
  claim every frame in @frames { is_lawful(frame, @scene, @edge) }
  claim keeps_boulders(@frames, @scene, @edge)
  claim is_gradual(@frames, @edge)

pub type Reaction = holds | rolls(tip: Tip, landed: Scene) | leans(tip: Tip)

pub fn weigh(scene: Scene) -> Reaction {
  claim (result is :holds) == not (is_overbalanced(scene, :left) or is_overbalanced(scene, :right))
  claim if result is :rolls(tip, _) | :leans(tip) { tip.scene == scene }
  claim if result is :rolls(tip, after) { tip.lands_in(after) }
  claim if result is :rolls(tip, after) { tip.accounts_for(after.ground.boulders) }
  claim if result is :leans(tip) { tip.is_a_lean() }
  claim if result is :rolls(tip, _) {
    roll_frames(scene, tip.edge, least_skid(scene, tip.edge)) == tip.frames
  }

  edge = passed_edge(scene) else return :holds
  for skid in skids {
    frames = roll_frames(scene, edge, skid) else continue
    landed = landing(scene, edge, frames[frames.size - 1]) else continue

    // Each roll has to leave the weight lower, so a tumble can't go on for ever.
    if center_of_weight(landed.animal).y > center_of_weight(scene.animal).y {
      tip = Tip { scene, edge, frames }
      proof frame_is_accounted_for(tip, tip.frames.size - 1)
      return :rolls(tip, landed)
    }
  }

  :leans(Tip { scene, edge, frames: lean_frames(scene, edge) })
}

// It can't get all the way over, so it tips until something catches it.
fn lean_frames(scene: Scene, edge: Edge) -> List<Frame> {
  claim every frame in result { is_lawful(frame, scene, edge) }
  claim moves_no_boulder(result, scene) and is_caught(result, scene, edge)
  claim every i, frame in result { frame.tilt.degrees == (i + 1) * edge.side.sign }

  var frames = List<Frame>()
  for degrees in 1..90 {
    tilt = Tilt { pivot: edge.corner, degrees: edge.side.outward(degrees) }
    if not tilt.fits(scene.animal, scene.ground) { break }
    frames.push(Frame { tilt, boulders: scene.ground.boulders })
  }

  frames
}

// It can't roll, even with a skid, so it goes on until something catches it, and moves no boulder.
pub spec fn Tip.is_a_lean(self) -> Bool {
  (every skid in -1..=1 { not can_roll(@scene, @edge, skid) })
    and is_caught(@frames, @scene, @edge)
    and moves_no_boulder(@frames, @scene)
}

// It skids only if it has to, and backward only as a last resort.
spec fn least_skid(scene: Scene, edge: Edge) -> Int {
  if can_roll(scene, edge, 0) { 0 } else if can_roll(scene, edge, 1) { 1 } else { -1 }
}

spec fn can_roll(scene: Scene, edge: Edge, skid: Int) -> Bool {
  frames = roll_frames(scene, edge, skid) else return false
  last = frames.last() else return false
  landed = landing(scene, edge, last) else return false
  center_of_weight(landed.animal).y > center_of_weight(scene.animal).y
}

// One more degree would put it in rock or a boulder, or else complete a quarter turn.
spec fn is_caught(frames: [Frame], scene: Scene, edge: Edge) -> Bool {
  if frames.size >= 89 { return true }
  further = Tilt { pivot: edge.corner, degrees: (frames.size + 1) * edge.side.sign }
  not is_clear(further, scene.animal, scene.ground)
}

// It makes a whole quarter turn, lands as its last frame has it, and ends with its weight lower.
pub spec fn Tip.lands_in(self, after: Scene) -> Bool {
  last = @frames.last() else return false
  last.tilt.degrees == 90 * @edge.side.sign
    and is_landing(after, @scene, @edge, last)
    and center_of_weight(after.animal).y > center_of_weight(@scene.animal).y
}

pub spec fn Tip.knocks(self, boulder: Int) -> Bool {
  any frame in @frames {
    any run in frame.runs { run.boulder == boulder }
  }
}

// Each boulder is where it was when the tip began, unless the tip knocked it.
spec fn Tip.accounts_for(self, boulders: [Cell]) -> Bool {
  before = @scene.ground.boulders
  boulders.size == before.size
    and every i in 0..before.size { boulders[i] == before[i] or @knocks(i) }
}

proof fn frame_is_accounted_for(tip: Tip, index: Int) {
  require 0 <= index < tip.frames.size
  claim tip.accounts_for(tip.frames[index].boulders)

  if index > 0 { frame_is_accounted_for(tip, index - 1) }
}

spec fn moves_no_boulder(frames: [Frame], scene: Scene) -> Bool {
  every frame in frames {
    frame.boulders == scene.ground.boulders and frame.runs.is_empty()
  }
}

// Its tilt after this many frames.
pub fn Tip.tilt_after(self, count: Int) -> Tilt {
  if count == 0 { Tilt { pivot: @edge.corner } } else { @frames[count - 1].tilt }
}
