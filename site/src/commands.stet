// The keyboard.
import widgets/shortcuts { Command }
import ./controls { Control }
import ./game
import ./scout
import ./words

pub type Order = wriggle(Control) | undo | restart | hint

const others: List<Command<Order>> = [
  Command { id: Order.undo, label: "Undo", keys: "u" },
  Command { id: Order.undo, label: "Undo", keys: "mod+z" },
  Command { id: Order.restart, label: "Restart", keys: "r" },
  Command { id: Order.hint, label: "Hint", keys: "h" },
]

pub live all = Control.all.map(control => wriggle_command(control)) + others

fn wriggle_command(control: Control) -> Command<Order> {
  label = words.describe(control.move(game.rest.scene.animal.pose))
  Command { id: Order.wriggle(control), label, keys: control.keys }
}

pub fn carry_out(order: Order) {
  match order {
    :wriggle(control) => game.press(control)
    :undo => game.take_back()
    :restart => game.restart()
    :hint => scout.ask()
  }
}
