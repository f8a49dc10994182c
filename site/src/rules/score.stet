import json { Json }

pub const wriggles_to_spare = 3

// Three fronds are for the fewest wriggles possible, two for coming close, and one for arriving.
pub fn award(wriggles: Int, par: Int) -> Int {
  if wriggles <= par { 3 } else if wriggles <= par + wriggles_to_spare { 2 } else { 1 }
}

expect [5, 6, 8, 9, 90].map(wriggles => award(wriggles, 5)) == [3, 2, 2, 1, 1]

// Gullies are saved by their keys, so that more can be added between them.
pub data Progress { fewest: Map<Text, Int> = Map(), last_opened: Text = "" }
pub Progress is Json

pub fn Progress.record(edit self, gully: Str, wriggles: Int) {
  claim @fewest.get(gully) == min(wriggles, (old @fewest).get(gully) else wriggles)

  // No score is ever lost, or replaced by a worse one.
  claim every name, before in old @fewest { @fewest.get(name) is some(now) and now <= before }

  // No other gully's score changes or appears, and the same gully stays open.
  claim every name: Text {
    name == gully or @fewest.get(name) == (old @fewest).get(name)
  }

  claim @last_opened == old @last_opened

  @fewest[gully] = min(wriggles, @fewest.get(gully) else wriggles)
}

pub fn Progress.forget(edit self, gully: Str) {
  claim every name: Text {
    @fewest.get(name) == if name == gully { none } else { (old @fewest).get(name) }
  }

  claim @last_opened == old @last_opened

  _ = @fewest.swap_remove(gully)
}
