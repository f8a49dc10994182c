import widgets/shortcuts
import ./commands
import ./game
import ./views/panel { Panel }
import ./views/stage { Stage }

var listener = shortcuts.Listener()

view Page() {
  <div
    class="game light"
    on.keydown={
      if @listener.press(event, commands.all) is some(order) { commands.carry_out(order) }
    }
  >
    <header>
      <h1>"Right the Ankylosaur"</h1>
      <h2>"{game.gully_index + 1}. {game.gully.name}"</h2>
    </header>
    <main><Stage gully={game.gully}/></main>
    <Panel/>
  </div>
}
