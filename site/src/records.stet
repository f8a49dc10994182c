// What the browser remembers between visits.
import storage
import ./gullies
import ./rules/gully { Gully }
import ./rules/score { Progress, award }

live progress = storage.slot("progress", Progress {})

pub live fronds_earned = gullies.all.sum(gully => fronds_for(gully))
pub live first_unsolved = gullies.all.find_where(gully => fewest(gully) is none)

pub live last_opened =
  gullies.all.find_where(gully => gully.name == @progress.value.last_opened) else 0

pub fn fewest(gully: Gully) -> Int? { @progress.value.fewest.get(gully.name) }

pub fn fronds_for(gully: Gully) -> Int {
  fewest(gully).map(best => award(best, gully.par())) else 0
}

pub fn note_arrival(name: Str, wriggles: Int) { @progress.change(it => it.record(name, wriggles)) }

pub fn note_opening(name: Str) { @progress.change(it => it.last_opened = name) }
