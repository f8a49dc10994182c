// How the page speaks of parts and moves.
import ./margin { Margin }
import ./rules/check { Verdict, most_positions }
import ./rules/faults { Problem }
import ./rules/layout { most_boulders }
import ./rules/pose { Move, Part }
import ./rules/search { Coverage, Finding }
import ./rules/swing { Refusal }
import ./rules/tipping { Tip }

pub fn part_name(part: Part) -> Text { part.name.replace("_", " ") }

pub fn describe(move: Move) -> Text {
  part = part_name(move.part)
  match (move.part, move.way) {
    (:tail | :neck, :to_back) => "Swing the {part} toward the back"
    (:tail | :neck, :to_belly) => "Swing the {part} toward the belly"
    (_, :to_back) => "Splay the {part}"
    (_, :to_belly) => "Straighten the {part}"
  }
}

pub fn excuse(part: Part, refusal: Refusal) -> Text {
  match refusal {
    :at_limit => "The {part_name(part)} goes no further that way."
    :tangled => "The {part_name(neighbor(part))} is in the way of the {part_name(part)}."
    :blocked => "There's no room to move the {part_name(part)} that way."
  }
}

table neighbor(part: Part) -> Part {
  :tail      => :hind_leg
  :hind_leg  => :tail
  :neck      => :front_leg
  :front_leg => :neck
}

pub fn describe_margin(found: Margin?) -> Text {
  margin = found else return "in the air"
  if margin.inside == 0 { return "exactly on the {margin.side.name} edge" }
  relation = if margin.inside > 0 { "inside" } else { "past" }
  "{margin.squares().abs().to_fixed(2)} squares {relation} the {margin.side.name} edge"
}

pub fn describe_lean(lean: Tip) -> Text {
  if lean.frames.is_empty() {
    return "Its weight is past the edge, but it's wedged, so it can't tip."
  }

  "Its weight is past the edge, but it can't roll from here, so it leans."
}

// It's none if no foot is missing its footing.
pub fn describe_footing(legs: [Part]) -> Text? {
  if legs.is_empty() { return none }
  feet = legs.map(leg => "the {part_name(leg).replace("leg", "foot")}").join(" and ")
  lack = if legs.size == 1 { "has nothing under it" } else { "have nothing under them" }
  "Nearly home, but {feet} {lack}."
}

expect describe_footing([:hind_leg]) == "Nearly home, but the hind foot has nothing under it."

expect describe_footing([:hind_leg, :front_leg])
  == "Nearly home, but the hind foot and the front foot have nothing under them."

pub fn praise(wriggles: Int, fewest: Int?) -> Text {
  arrival = "On its feet in {wriggles.with_noun("wriggle", "wriggles")}!"
  par = fewest else return arrival
  verdict = if wriggles <= par { "Nobody can do it in fewer." } else { "It can be done in {par}." }
  "{arrival} {verdict}"
}

expect praise(1, none) == "On its feet in 1 wriggle!"

pub const stuck = "It's stuck! No wriggles can get it to the ferns from here. Undo, or restart."

// Only a draft can be stuck before its first wriggle.
pub const hopeless = "No wriggles can get it to the ferns, but you can see where it goes."
pub const trying = "Try your draft. No score is saved."

pub fn hint(found: Finding?) -> Text {
  :route(moves) = (found else return "Looking for a way…") else return stuck
  "{describe(moves[0])}. The ferns are {moves.size.with_noun("wriggle", "wriggles")} away."
}

pub const too_many_boulders = "There can be only {most_boulders} boulders. Erase one first."

pub table describe_problem(problem: Problem) -> Str {
  :no_room         => "The animal overlaps rock or a boulder, or is outside the map."
  :hanging_boulder => "A boulder has nothing under it."
  :falls           => "The animal would fall."
  :overbalanced    => "The animal starts overbalanced."
  :stray_ferns     => "The ferns aren't on an empty square with rock under it."
}

pub fn describe_verdict(verdict: Verdict?) -> Text {
  found = verdict else return "Checking…"
  match found {
    :par(solved) => "Par {solved.solution.size}"
    :no_way_home => "No way home"
    :too_big => "It's too big to check: {most_positions.with_commas()} positions don't settle it."
  }
}

pub table describe_sites(has_any: Bool, coverage: Coverage) -> Str {
  true  | :whole     => "Each marked square gives a way home, with the par that it shows."
  false | :whole     => "No square gives a way home. Try another ledge, or a boulder."
  true  | :cut_short => "The search was cut short, so there may be more squares than are marked."
  false | :cut_short => "The search was cut short before it found a square with a way home."
}

pub fn cant_save(name: Str) -> Text {
  "This browser can't save “{name}”, so it lasts until the page is closed or reloaded. "
    + "Copy its link to keep it."
}

pub const cant_save_attempt = "This browser can't save your attempt, but you can play on."

pub const bad_link =
  "That link can't be opened. It's cut short, or holds a gully that the maker wouldn't keep."
