// What the browser remembers between visits.
import storage
import ./gullies
import ./rules/gully { Gully }
import ./rules/score { Progress, award }

live progress = storage.slot("progress", Progress {})

pub live fronds_earned = gullies.all.sum(gully => fronds_for(gully))
pub live first_unsolved = gullies.all.first_where(gully => fewest(gully) is none)

pub live last_opened = @progress.value.last_opened

pub live first_shown =
  gullies.all.first_where(gully => gully.key() == @last_opened) else gullies.all[0]

pub fn fewest(gully: Gully) -> Int? { @progress.value.fewest.get(gully.key()) }

pub fn fronds_for(gully: Gully) -> Int {
  fewest(gully).map(best => award(best, gully.par())) else 0
}

pub fn note_arrival(key: Str, wriggles: Int) { @progress.change(it => it.record(key, wriggles)) }

pub fn note_opening(key: Str) { @progress.change(it => it.last_opened = key) }

pub fn forget(key: Str) {
  if @progress.value.fewest.has(key) { @progress.change(it => it.forget(key)) }
}
