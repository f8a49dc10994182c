// The state of play.
import ./attempts
import ./controls { Control }
import ./gullies
import ./mode
import ./projector
import ./records
import ./rules/attempt { Attempt }
import ./rules/course { Course }
import ./rules/ferns
import ./rules/gully { Gully }
import ./rules/scene { Scene }
import ./rules/swing { swing }
import ./shelf
import ./sound
import ./words

// If a made gully was last opened before the page loaded, this is none until it has been checked.
pub var opened: Gully? = if shelf.find(records.last_opened) is none {
  records.first_shown
} else {
  none
}

// It's at the open gully, or in a try at the draft.
var attempt = attempts.opening

// Why the latest move was refused, if it was.
pub var excuse: Text? = none

// The control that the pointer or the focus is on.
var considered: Control? = none

// Until a gully is open, The Brink takes its place, unseen.
pub live gully = @opened else gullies.all[0]

// The gully under which the attempt and its score are saved. A try has none.
live played = if mode.activity == :trying { none } else { @opened }

// Its place among the twelve, if it's one of them.
pub live gully_index = gullies.all.find_where(it => it.key() == @gully.key())

pub live course = @attempt.course
pub live rest = @attempt.now().rest
pub live wriggles = @attempt.now().wriggles
pub live is_home = @attempt.is_home()
pub live has_arrived = @is_home and not projector.is_running
pub live lean = if projector.is_rolling { none } else { @rest.lean }

pub live missing_footing = if projector.is_rolling {
  []
} else {
  ferns.missing_footing(@rest.scene, @course.ferns)
}

pub live next_gully = if @gully_index is some(index) {
  if index + 1 < gullies.all.size { some(gullies.all[index + 1]) } else { records.first_unsolved }
} else {
  none
}

pub live can_undo = not @attempt.deeds.is_empty()

pub live forecast = if @is_home or projector.is_running {
  none
} else {
  after_swing(@rest.scene, @considered)
}

task celebrate {
  run while @has_arrived

  sound.cheer()
}

// It may have been deleted in this tab or in another.
task leave_a_deleted_gully {
  run while @played is some(played) and played.is_made() and shelf.find(played.key()) is none

  open(gullies.all[0])
}

fn after_swing(scene: Scene, control: Control?) -> Scene? {
  swung = swing(scene, (try control).move(scene.animal.pose)) catch _ { return none }
  swung.to
}

pub fn drop_excuse() { @excuse = none }
pub fn consider(control: Control?) { @considered = control }

// A press can cut a plain swing short. During a roll, nobody can know what it would do.
pub fn press(control: Control) {
  if @is_home or projector.is_rolling { return }
  before = @rest
  outcome = @attempt.wriggle(control.move(before.scene.animal.pose)) catch refusal {
    @excuse = words.excuse(control.part, refusal)
    return
  }

  projector.play(before, outcome)
  begin_turn()

  // An arrival empties what's kept, so doing this first makes room for the score.
  keep_attempt()
  if @is_home and @played is some(played) { records.note_arrival(played.key(), @wriggles) }
}

pub fn take_back() {
  if @attempt.take_back() { keep_attempt() }
  projector.cut_to(@rest)
  begin_turn()
}

// This can be undone too.
pub fn restart() {
  if not @attempt.add(:restart) { return }
  keep_attempt()
  projector.cut_to(@rest)
  begin_turn()
}

fn keep_attempt() {
  if @played is some(played) { attempts.keep(played, @attempt) }
}

fn is_being_played(chosen: Gully) -> Bool { @played?.key() == chosen.key() and not @is_home }

// The count that choosing this gully would show.
pub fn wriggles_in(chosen: Gully) -> Int {
  if is_being_played(chosen) { @wriggles } else { attempts.kept(chosen).now().wriggles }
}

// Choosing the gully that's being played changes nothing, whatever another tab has done in it.
pub fn open(chosen: Gully) {
  if is_being_played(chosen) { return }
  show(chosen)
  records.note_opening(@gully.key())
}

pub fn show(chosen: Gully) {
  @opened = chosen
  resume()
}

pub fn try_out(drafted: Course) { take_up(Attempt(drafted)) }

// Goes to the gully's kept attempt.
pub fn resume() { take_up(attempts.kept(@gully)) }

fn take_up(take next: Attempt) {
  @attempt = next
  projector.cut_to(@rest)
  begin_turn()
}

fn begin_turn() {
  @excuse = none
  @considered = none
}
