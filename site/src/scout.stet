// Looks ahead while the player thinks, to give hints and to warn of dead ends.
import ./game
import ./projector
import ./rules/grid { Cell }
import ./rules/pose { Move }
import ./rules/scene { Scene }
import ./rules/search { Finding, Search }
import ./slices { in_slices }

// What's known is kept with the place that it's about, so it's never shown for another.
data Place { scene: Scene, ferns: Cell }

var report: (Place, Finding)? = none
var asked_at: Place? = none

live here = Place { scene: game.rest.scene, ferns: game.course.ferns }

pub live finding = if @report is some((place, found)) and place == @here {
  some(found)
} else {
  none
}

pub live is_asked = @asked_at == @here
pub live is_stuck = @finding == Finding.dead_end

pub live hint: Move? = if @is_asked and @finding is some(:route(moves)) {
  moves.first()
} else {
  none
}

pub fn ask() {
  if game.is_home { return }
  @asked_at = @here
  game.drop_excuse()
}

task look_ahead {
  run while not projector.is_running
  restart on @here

  if not @is_asked { @asked_at = none }
  place = @here
  var search = Search(place.scene, place.ferns)
  found = await in_slices(() => search.advance())
  @report = (place, found)
}
