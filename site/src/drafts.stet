// The browser keeps one draft, which all its tabs share. Each tab draws on its own copy.
import json { Json }
import storage
import ./rules/layout { Layout }

pub data Draft { name: Text, layout: Layout }
pub Draft is Json { is_saved = true }

// A card in "Make a gully".
pub type Whose = yours | another_tabs
pub data Offer { whose: Whose, draft: Draft }

const draft_key = "draft"

pub var own = read_saved()
pub var is_saved = true

// What the browser had when this tab last saved its draft, or took one up.
var last_shared = read_saved()

// A draft that another tab has saved since then.
var newer: Draft? = none

live other_tabs = storage.watch(draft_key, on.outside_change: look_for_newer())

// This tab's draft, if the browser wouldn't save it.
pub live unsaved = if @is_saved { none } else { @own }

// The latest draft is "yours", whichever tab saved it. But one that couldn't be saved stays yours,
// since no other tab has it, and a newer one is offered beside it.
pub live offers: List<Offer> = match (@unsaved, @newer, @own) {
  (some(mine), some(theirs), _) => [
    Offer { whose: :yours, draft: mine },
    Offer { whose: :another_tabs, draft: theirs },
  ]
  (_, some(latest), _) | (_, none, some(latest)) => [Offer { whose: :yours, draft: latest }]
  (_, none, none) => []
}

fn read_saved() -> Draft? { json.try_decode<Draft>(try Storage.get(:local, draft_key)) }

fn look_for_newer() {
  in_browser = read_saved()
  @newer = if in_browser == @last_shared { none } else { in_browser }
}

// It asks the browser, since a page that was asleep may not have heard of a save.
pub fn find_newer() -> Draft? {
  look_for_newer()
  @newer
}

pub fn save(take next: Draft) {
  if @own == next { return }
  if Storage.set(:local, draft_key, json.encode(next)) { return take_up(next) }
  @own = next
  @is_saved = false
}

// This tab goes on with the draft that the browser has.
pub fn take_up(take shared: Draft) {
  @last_shared = shared
  @newer = none
  @own = shared
  @is_saved = true
}
