// Looks ahead while the player thinks, to give hints and to warn of dead ends.
import ./game
import ./projector
import ./rules/pose { Move }
import ./rules/search { Finding, Position, Search }

// The search stops this often, so that the page stays quick to respond.
const time_slice = 8ms

// What's known is kept with the place that it's about, so it's never shown for another.
data Place { gully_index: Int, position: Position }

var report: (Place, Finding)? = none
var asked_at: Place? = none

live here = Place { gully_index: game.gully_index, position: Position(game.rest.scene) }

pub live finding = if @report is some((place, found)) and place == @here {
  some(found)
} else {
  none
}

pub live is_asked = @asked_at == @here
pub live is_stuck = @finding == Finding.dead_end

pub live hint: Move? = if @is_asked and @finding is some(:route(moves)) {
  moves.first()
} else {
  none
}

pub fn ask() {
  if game.is_home { return }
  @asked_at = @here
  game.drop_excuse()
}

task look_ahead {
  run while not projector.is_running
  restart on @here

  if not @is_asked { @asked_at = none }
  place = @here
  var search = Search(game.rest.scene, game.gully.ferns)
  loop {
    await sleep(1ms)
    began = Clock.monotonic()
    while Clock.monotonic() - began < time_slice {
      found = search.advance() else continue
      @report = (place, found)
      return
    }
  }
}
