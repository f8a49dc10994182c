// These drop the animal into generated gullies, for what the proofs leave out: that a wriggle ends
// and doesn't panic, and that the rules agree with a plain account of their own.
import ./animal { Animal, Placement, QuarterTurns }
import ./grid { Cell, Side }
import ./ground { Ground }
import ./pose { Move, Pose }
import ./scene { Scene, place }
import ./staging { expect_sound_boulders }
import ./swing { Refusal }
import ./tilt { half, whole }
import ./tipping { Tip }
import ./wriggle { Outcome, settle, wriggle }

type Width = Int where 1 <= it <= 4
type Height = Int where 0 <= it <= 9
type Pile = Int where 0 <= it <= 2

// A pile of boulders lies at the ledge's left end.
data Ledge { width: Width, height: Height, pile: Pile }

type Ledges = List<Ledge> where 3 <= it.size <= 8
type Moves = List<Move> where 10 <= it.size <= 40

test "in any gully, each wriggle is refused for cause, or ends in a tidy rest" (
  ledges: Ledges,
  facing: Side,
  turns: QuarterTurns,
  moves: Moves,
) {
  set_time_limit(120s)
  ground = carve(ledges)
  for x in 5..ground.width - 5 by 2 {
    animal = Animal(Placement { origin: Cell(x, -6), turns, facing }, Pose {})
    var outcome = settle(place(ground, animal) else panic("the sky is empty"))
    expect_tidy(outcome, ground)
    for move in moves {
      refusal = plain_refusal(outcome.rest.scene, move)
      outcome = wriggle(outcome.rest.scene, move) catch given {
        expect refusal == given
        continue
      }

      expect refusal is none
      expect_tidy(outcome, ground)
    }
  }
}

// The ledges have five empty columns at each side.
fn carve(ledges: [Ledge]) -> Ground {
  rows = List.filled_by(11, y => {
    level = 10 - y
    ledges
      .map(ledge => {
        if level < ledge.height { return "#".repeat(ledge.width) }
        (if level < ledge.height + ledge.pile { "o" } else { "." }) + ".".repeat(ledge.width - 1)
      })
      .join("")
  })

  Ground(rows.map(row => ".....{row}.....").join("\n"))
}

fn expect_tidy(outcome: Outcome, at_start: Ground) {
  expect_sound_boulders(outcome.rest.scene.ground, at_start)
  for step in outcome.steps {
    if step is :roll(tip, landed) { expect_smooth(tip, landed) }
  }
}

// A roll doesn't hop, sends no boulder through the animal, and ends exactly where it lands.
fn expect_smooth(tip: Tip, landed: Scene) {
  for count, frame in tip.frames {
    earlier = tip.tilt_after(count)
    expect 0 <= frame.tilt.lift <= earlier.lift + whole * 2 / 5
    expect (frame.tilt.slide - earlier.slide).abs() <= whole / 20
    expect not frame.runs.any(run => run.path.any(cell => earlier.strikes(tip.scene.animal, cell)))
  }

  for i, square in landed.animal.squares {
    carried = tip.tilt_after(tip.frames.size).carry(tip.scene.animal.squares[i].cell)
    expect (carried.x, carried.y) == (whole * square.cell.x + half, whole * square.cell.y + half)
  }
}

// Follows the README's words for a swing, a stage at a time.
fn plain_refusal(scene: Scene, move: Move) -> Refusal? {
  var animal = scene.animal
  for _ in 0..2 {
    pose = animal.pose.swung(move) else return Refusal.at_limit
    if pose.is_tangled() { return Refusal.tangled }
    free = Animal(animal.placement, pose)
    shoves = [(1, 0), (-1, 0), (0, 1), (0, -1)].map(((across, down)) => free.moved(across, down))
    choices = [free] + shoves.filter(shoved => shoved.tip(move.part) == animal.tip(move.part))
    animal = choices.first_where(it => scene.ground.has_room_for(it)) else return Refusal.blocked
  }

  none
}
