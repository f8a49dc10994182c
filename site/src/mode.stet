// Whether the page is waiting, playing, drawing or trying, and each way from one to another.
import ./drafts
import ./game
import ./maker
import ./rules/course { Course }
import ./rules/gully { Gully }
import ./visits

// It waits while a made gully is checked. It plays a gully, draws the draft, or tries the draft.
pub type Mode = waiting | playing | drawing | trying

// What the player is doing. A wait covers that, and doesn't end it.
pub type Activity = Mode where it != :waiting

// A tab that's reloaded in the maker comes back to it.
const maker_key = "is-making"

pub var activity: Activity = if was_in_maker() { :drawing } else { :playing }

pub live shown: Mode = if visits.is_traveling { :waiting } else { @activity }
pub live is_in_maker = @activity != :playing

fn was_in_maker() -> Bool {
  drafts.own is not none and Storage.get(:session, maker_key) is not none
}

// Every change of activity is made here. A try replaces the game's attempt, so when one ends, the
// game goes to the chosen gully, or else back to the open one. The game moves first, since choosing
// the open gully does nothing unless it sees that a try is on.
fn switch_to(next: Activity, chosen: read Gully? = none) {
  if chosen is some(gully) { game.open(gully) } else if @activity == :trying { game.resume() }

  @activity = next
}

pub fn enter_maker() {
  switch_to(:drawing)
  maker.center_cursor()
  _ = Storage.set(:session, maker_key, "true")
}

pub fn try_out(drafted: Course) {
  switch_to(:trying)
  game.try_out(drafted)
}

pub fn edit_again() { switch_to(:drawing) }

// If no gully is chosen, it's the one that's already open.
pub fn play(chosen: read Gully? = none) {
  maker.end_stroke()
  switch_to(:playing, chosen: chosen)
  _ = Storage.set(:session, maker_key, none)
}
