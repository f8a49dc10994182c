// Keeps the made gullies in the browser. Each has its own key, so a spoiled one, or another tab's
// save, can't harm the others.
import json
import storage
import widgets/dialog
import widgets/toasts
import ./attempts
import ./records
import ./rules/check { Check, Solved }
import ./rules/design { Design, Name }
import ./rules/gully { Gully }
import ./rules/layout { Layout }
import ./slices { in_slices }
import ./words

const prefix = "gully/"

// Both of these are by the gully's key. What the browser wouldn't save lasts until the page is
// closed.
var saved = read_saved()
var unsaved = Map<Text, Design>()

// The layouts that this page has checked. One that's none has no par.
var checked = Map<Layout, Solved?>()

live other_tabs = storage.watch(prefix, on.outside_change: @saved = read_saved())

// It leaves out any that has been found to have no par.
pub live designs = (@unsaved.values() + @saved.filter((key, _) => not @unsaved.has(key)).values())
  .filter(design => @checked.get(design.layout) is not some(none))
  .sorted_by(design => (design.name.lower_ascii(), design.layout.key()))

fn read_saved() -> Map<Text, Design> {
  var found = Map<Text, Design>()
  for stored in Storage.keys(:local) {
    key = stored.strip_prefix(prefix) else continue
    design = json.try_decode<Design>(Storage.get(:local, stored) else continue) else continue
    if design.layout.key() == key { found[key] = design }
  }

  found
}

pub fn find(key: Str) -> Design? { @designs.first_where(design => design.layout.key() == key) }

// It's none until the layout has been checked.
pub fn gully_of(design: Design) -> Gully? {
  Gully.made(design.name, try try @checked.get(design.layout))
}

// It's none if the maker wouldn't keep the layout.
pub fn solve(layout: Layout) -> Solved? {
  if @checked.get(layout) is some(known) { return known }
  solved = await search(layout)
  @checked[layout] = solved
  solved
}

fn search(layout: Layout) -> Solved? {
  var check = Check(layout) catch _ { return none }
  :par(solved) = await in_slices(() => check.advance()) else return none
  solved
}

// If the same gully is already there, this only renames it.
pub fn keep(name: Name, solved: Solved) -> Gully {
  (key, design) = (solved.layout.key(), Design { name, layout: solved.layout })
  @checked[solved.layout] = solved

  // A tab that hadn't heard of an earlier deletion may have gone on saving its play.
  @saved = read_saved()
  if find(key) is none { forget_play(key) }

  if Storage.set(:local, prefix + key, json.encode(design)) {
    @saved[key] = design
    _ = @unsaved.swap_remove(key)
  } else {
    @unsaved[key] = design
    toasts.show(words.cant_save(name), kind: :warning, duration: 0s)
  }

  Gully.made(name, solved)
}

// One that's already there keeps its name.
pub fn add(name: Name, solved: Solved) -> Gully {
  @saved = read_saved()
  there = find(solved.layout.key()) else return keep(name, solved)
  Gully.made(there.name, solved)
}

pub fn delete_if_confirmed(design: Design) {
  (question, loss) = ("Delete “{design.name}”?", "Its best and its attempt go too.")
  if not await dialog.confirm(question, detail: loss, accept: "Delete", is_destructive: true) {
    return
  }

  key = design.layout.key()
  _ = Storage.set(:local, prefix + key, none)
  _ = @saved.swap_remove(key)
  _ = @unsaved.swap_remove(key)
  forget_play(key)
}

fn forget_play(key: Str) {
  attempts.forget(key)
  records.forget(key)
}
