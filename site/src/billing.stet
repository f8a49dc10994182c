// What the page says of the thing that's being played, which is a gully, or in a try the draft.
import ./game
import ./gullies
import ./inspector
import ./mode
import ./records
import ./rules/score { award }
import ./shelf
import ./words

pub type Hour = morning | noon | evening

pub data Billing {
  title: Text,
  advice: Text,
  hour: Hour = :noon,
  par: Int?,  // A draft may have none.
  best: Int? = none,
  is_scored: Bool = false,
}

pub live now = if mode.activity == :trying { of_draft() } else { of_gully() }

// A made gully may have been renamed since it was opened.
live name = shelf.find(game.gully.key())?.name else game.gully.name

fn of_draft() -> Billing {
  Billing { title: "Trying your draft", advice: words.trying, par: inspector.solved?.solution.size }
}

fn of_gully() -> Billing {
  gully = game.gully
  (par, best) = (gully.par(), records.fewest(gully))
  plain = Billing { title: @name, advice: gully.advice, par, best, is_scored: true }
  index = game.gully_index else return plain

  // The twelve are numbered, and the day wears on from the first to the last.
  hour = Hour.all[index * Hour.all.size / gullies.all.size]
  Billing { ..plain, title: "{index + 1}. {@name}", hour }
}

// What an arrival in this many wriggles earns, if it's scored.
pub fn Billing.fronds_for(self, wriggles: Int) -> Int? {
  if @is_scored { award(wriggles, try @par) } else { none }
}
