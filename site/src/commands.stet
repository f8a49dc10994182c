// The keyboard.
import unicode
import widgets/shortcuts { Command }
import ./controls { Control }
import ./game
import ./maker { Tool }
import ./scout
import ./words

pub type Order = wriggle(Control) | undo | restart | hint

const others: List<Command<Order>> = [
  Command { id: Order.undo, label: "Undo", keys: "u" },
  Command { id: Order.undo, label: "Undo", keys: "mod+z" },
  Command { id: Order.restart, label: "Restart", keys: "r" },
  Command { id: Order.hint, label: "Hint", keys: "h" },
]

pub live all = Control.all.map(control => wriggle_command(control)) + others

fn wriggle_command(control: Control) -> Command<Order> {
  label = words.describe(control.move(game.rest.scene.animal.pose))
  Command { id: Order.wriggle(control), label, keys: control.keys }
}

// A key that types a sign, or a letter of another alphabet, acts as the key in its place on a US
// keyboard.
pub fn in_latin(event: KeyEvent) -> KeyEvent {
  // On some keyboards, the row that picks the maker's tools types digits only with Shift.
  if event.code.strip_prefix("Digit") is some(digit) { return KeyEvent { ..event, key: digit } }
  place = event.code.strip_prefix("Key") else return event
  for typed in event.key.chars {
    if not (unicode.is_punctuation_or_symbol(typed) or is_of_another_alphabet(typed)) {
      return event
    }
  }

  KeyEvent { ..event, key: place.lower_ascii() }
}

expect in_latin(KeyEvent { key: ";", code: "KeyQ" }).key == "q"
expect in_latin(KeyEvent { key: "&", code: "Digit1" }).key == "1"

// Some alphabets, such as Thai, write their vowels as marks, which have keys of their own.
fn is_of_another_alphabet(letter: Char) -> Bool {
  is_mark = unicode.category(letter) is :nonspacing_mark | :spacing_mark
  (unicode.is_letter(letter) or is_mark) and unicode.script(letter) != :latin
}

pub fn carry_out(order: Order) {
  match order {
    :wriggle(control) => game.press(control)
    :undo => game.take_back()
    :restart => game.restart()
    :hint => scout.ask()
  }
}

pub type Edit = pick(Tool) | pose(Control) | turn_round | undo

const other_edits: List<Command<Edit>> = [
  Command { id: Edit.turn_round, label: "Turn round", keys: "f" },
  Command { id: Edit.undo, label: "Undo", keys: "u" },
  Command { id: Edit.undo, label: "Undo", keys: "mod+z" },
]

pub live in_maker = Tool.all.map(tool => Command {
  id: Edit.pick(tool),
  label: tool.label,
  keys: tool.keys,
})
  + Control.all.map(control => pose_command(control))
  + other_edits

fn pose_command(control: Control) -> Command<Edit> {
  label = words.describe(control.move(maker.layout.pose))
  Command { id: Edit.pose(control), label, keys: control.keys }
}

pub fn make(change: Edit) {
  match change {
    :pick(tool) => maker.pick(tool)
    :pose(control) => maker.pose(control)
    :turn_round => maker.turn_round()
    :undo => maker.take_back()
  }
}
