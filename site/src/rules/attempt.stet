// A player's attempt at one course, with every step that Undo can take back.
import json { Json }
import ./course { Course }
import ./ferns { is_home, is_never_home_early, replayed }
import ./pose { Move }
import ./swing { Refusal }
import ./wriggle { Outcome, Rest, wriggle }

// One step of Undo.
pub type Deed = wriggle(Move) | restart
pub Deed is Json

pub data Turn { rest: Rest, wriggles: Int = 0 }

// The turn that a deed leads to, or none if the page wouldn't allow it.
fn Turn.after(self, deed: Deed, course: Course) -> Turn? {
  match deed {
    :restart => if @wriggles == 0 { none } else { Turn { rest: course.start } }
    :wriggle(move) => {
      if is_home(@rest.scene, course.ferns) { return none }
      outcome = wriggle(@rest.scene, move) catch _ { return none }
      Turn { rest: outcome.rest, wriggles: @wriggles + 1 }
    }
  }
}

pub type Attempt { pub readonly course: Course, pub readonly deeds: List<Deed>, turns: List<Turn> }
  // It begins at the course's start, and each deed leads from one turn to the next by the rules.
  claim @turns.size == @deeds.size + 1 and @turns[0] == Turn { rest: @course.start }
  claim every i, deed in @deeds { @turns[i].after(deed, @course) == @turns[i + 1] }

pub fn Attempt.new(course: Course) -> Attempt {
  claim result.course == course and result.deeds.is_empty()

  Attempt { course, deeds: [], turns: [Turn { rest: course.start }] }
}

pub fn Attempt.now(self) -> read Turn { @turns[@deeds.size] }
pub fn Attempt.is_home(self) -> Bool { is_home(@now().rest.scene, @course.ferns) }

pub fn Attempt.wriggle(edit self, move: Move) -> Outcome fails Refusal {
  require not @is_home()
  claim @course == old @course
  claim if fails { identical(self, old self) } else { @deeds == old @deeds + [Deed.wriggle(move)] }

  outcome = wriggle(@now().rest.scene, move)
  @turns.push(Turn { rest: outcome.rest, wriggles: @now().wriggles + 1 })
  @deeds.push(:wriggle(move))
  outcome
}

// It returns false, and changes nothing, if the page wouldn't allow the deed.
pub fn Attempt.add(edit self, deed: Deed) -> Bool {
  claim result == ((old self).now().after(deed, @course) is not none)
  claim @course == old @course
  claim if result { @deeds == old @deeds + [deed] } else { identical(self, old self) }

  next = @now().after(deed, @course) else return false
  @turns.push(next)
  @deeds.push(deed)
  true
}

// It returns false if there's nothing to take back.
pub fn Attempt.take_back(edit self) -> Bool {
  claim result == not (old @deeds).is_empty()
  claim @course == old @course
  claim if result {
    @deeds == (old @deeds)[..(old @deeds).size - 1]
  } else {
    identical(self, old self)
  }

  if @deeds.pop() is none { return false }
  _ = @turns.pop()
  true
}

// All that's saved of an attempt. The rest comes from playing it again.
data Kept { deeds: List<Deed> }
Kept is Json { is_saved = true }

// Nothing is kept of one that's home.
pub fn Attempt.to_keep(self) -> Text {
  json.encode(Kept { deeds: if @is_home() { [] } else { @deeds } })
}

// It starts afresh if the text can't be read, can't be played, or ends at home.
pub fn bring_back(course: Course, text: Str) -> Attempt {
  claim result.course == course
  claim result.deeds.is_empty()
    or (json.try_decode<Kept>(text)?.deeds == result.deeds and not result.is_home())

  kept = json.try_decode<Kept>(text) else return Attempt(course)
  attempt = play_out(course, kept.deeds) else return Attempt(course)
  if attempt.is_home() { Attempt(course) } else { attempt }
}

fn play_out(course: Course, deeds: [Deed]) -> Attempt? {
  claim if result is some(attempt) { attempt.course == course and attempt.deeds == deeds }
  claim every left: Attempt {
    if left.course == course and left.deeds == deeds { result == left }
  }

  var attempt = Attempt(course)
  for played, deed in deeds {
    invariant attempt.course == course and attempt.deeds == deeds[..played]
    invariant every left: Attempt {
      if left.course == course and left.deeds == deeds { attempt.turns == left.turns[..played + 1] }
    }

    if not attempt.add(deed) { return none }
  }

  attempt
}

// An unfinished attempt comes back just as it was left, with every step of Undo.
pub proof fn comes_back_whole(left: Attempt) {
  claim if not left.is_home() { bring_back(left.course, left.to_keep()) == left }
  claim if left.is_home() { bring_back(left.course, left.to_keep()).deeds.is_empty() }
}

// However an attempt came about, a player could reach each of its turns from the course's start, in
// just the wriggles that it counts.
pub proof fn is_reachable(attempt: Attempt, step: Int) {
  require 0 <= step < attempt.turns.size

  spec (turn, start) = (attempt.turns[step], attempt.course.start.scene)
  spec moves = since_restart(attempt.deeds[..step])
  claim moves.size == turn.wriggles and replayed(start, moves) == turn.rest.scene
  claim is_never_home_early(moves, start, attempt.course.ferns)

  if step > 0 { is_reachable(attempt, step - 1) }
}

spec fn since_restart(deeds: [Deed]) -> [Move] {
  if deeds.last() is some(:wriggle(move)) {
    since_restart(deeds[..deeds.size - 1]) + [move]
  } else {
    []
  }
}
