import icons { Icon }
import widgets/shortcuts
import ./commands
import ./game
import ./views/caption { Caption }
import ./views/chooser { Chooser }
import ./views/panel { Panel }
import ./views/stage { Stage }

var is_choosing = false
var listener = shortcuts.Listener()

view Page() {
  <div
    class="game light"
    on.keydown={
      if @listener.press(event, commands.all) is some(order) { commands.carry_out(order) }
    }
  >
    <header>
      <h1>"Right the Ankylosaur"</h1>
      <h2>"{game.gully_index + 1}. {game.gully.name}"</h2>
      <button aria-label="Gullies" on.click={@is_choosing = true}>
        <Icon name={icons.layout_grid}/><span class="wide-only">"Gullies"</span>
      </button>
    </header>
    <main>
      <Stage gully={game.gully}/>
      <Caption on.choose={@is_choosing = true}/>
    </main>
    <Panel/>
    if @is_choosing { <Chooser on.close={@is_choosing = false}/> }
  </div>
}
