import icons { Drawing, Icon }
import widgets/shortcuts
import ./commands
import ./game
import ./gullies
import ./records
import ./settings
import ./views/caption { Caption }
import ./views/chooser { Chooser }
import ./views/help { Help }
import ./views/panel { Panel }
import ./views/stage { Hour, Stage }

// Only a wriggle that's pressed can earn a score, and so no attempt that's kept or brought back
// can.
claim never uses records.note_arrival except [game.press]

type Overlay = chooser | help

var overlay: Overlay? = none
var listener = shortcuts.Listener()

// The day wears on from the first gully to the last.
live hour = Hour.all[game.gully_index * Hour.all.size / gullies.all.size]

// A key that's held down would otherwise run up the count.
fn hear_key(event: KeyEvent) {
  if event.repeat { return }
  order = @listener.press(commands.in_latin(event), commands.all) else return
  commands.carry_out(order)
}

view Page() {
  <div class="game light" on.keydown={hear_key(event)}>
    <Header/>
    <main>
      <Stage course={game.course} hour={@hour}/>
      <Caption on.choose={@overlay = :chooser}/>
    </main>
    <Panel/>
    if @overlay == :chooser { <Chooser on.close={@overlay = none}/> }
    if @overlay == :help { <Help on.close={@overlay = none}/> }
  </div>
}

view Header() {
  <header>
    <div class="titles">
      <h1>"Right the Ankylosaur"</h1>
      <h2>"{game.gully_index + 1}. {game.gully.name}"</h2>
    </div>
    <HeaderButton label="Gullies" icon={icons.layout_grid} on.click={@overlay = :chooser}/>
    <HeaderButton label="Help" icon={icons.circle_question_mark} on.click={@overlay = :help}/>
    <HeaderButton
      label="Sound"
      icon={if settings.has_sound { icons.volume_2 } else { icons.volume_x }}
      aria-pressed={settings.has_sound}
      on.click={settings.toggle_sound()}
    />
  </header>
}

view HeaderButton(label: Str, icon: Drawing, ...button) {
  <button aria-label={label} ...><Icon name={icon}/><span class="wide-only">{label}</span></button>
}
