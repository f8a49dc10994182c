// Keeps each gully's attempt in the browser. Each has its own key, so a spoiled one, or another
// tab's save, can't harm the others or the scores.
import widgets/toasts
import ./records
import ./rules/attempt { Attempt, bring_back }
import ./rules/gully { Gully }
import ./words

pub const prefix = "attempt/"

// What the browser wouldn't save still lasts until the page is closed.
var unsaved = Map<Text, Text>()

// The attempt that the page opened with.
pub var opening = kept(records.first_shown)

pub fn keep(gully: Gully, attempt: Attempt) {
  require attempt.course == gully.course
  claim before Storage.set(_, written, _) { written == prefix + gully.key() }

  (key, text) = (prefix + gully.key(), attempt.to_keep())
  if Storage.set(:local, key, text) {
    _ = @unsaved.swap_remove(key)
  } else {
    // An earlier state mustn't come back in place of this one.
    _ = Storage.set(:local, key, none)
    if gully.is_made() and not @unsaved.has(key) {
      toasts.show(words.cant_save_attempt, kind: :warning)
    }

    @unsaved[key] = text
  }
}

pub fn forget(gully_key: Str) {
  claim before Storage.set(_, written, _) { written == prefix + gully_key }

  _ = Storage.set(:local, prefix + gully_key, none)
  _ = @unsaved.swap_remove(prefix + gully_key)
}

// The attempt that was changed last, in any tab, or else a fresh one.
pub fn kept(gully: Gully) -> Attempt {
  claim Storage.set never called

  key = prefix + gully.key()
  text = Storage.get(:local, key) else (@unsaved.get(key) else return Attempt(gully.course))
  bring_back(gully.course, text)
}
