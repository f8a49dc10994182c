import icons { Drawing, Icon }
import router
import widgets/dialog
import widgets/shortcuts
import widgets/toasts
import ./billing
import ./commands
import ./game
import ./mode
import ./records
import ./settings
import ./views/caption { Caption, VerdictCaption }
import ./views/chooser { Chooser }
import ./views/easel { Easel }
import ./views/help { Help }
import ./views/panel { Panel }
import ./views/shield { Shield }
import ./views/stage { Stage }
import ./views/starter { Starter }
import ./views/toolbox { Toolbox }
import ./visits

// Only a wriggle that's pressed can earn a score, and so no attempt that's kept or brought back
// can.
claim never uses records.note_arrival except [game.press]

type Overlay = chooser | starter | help

var overlay: Overlay? = none
var listener = shortcuts.Listener()

// A link may also be pasted into a tab that's open.
task follow_the_address {
  restart on router.fragment()

  if router.fragment().is_empty() { return visits.open_usual() }
  @overlay = none
  visits.follow_link(router.fragment())
}

// A key that's held down would otherwise run up the count.
fn hear_key(event: KeyEvent) {
  if event.repeat { return }
  key = commands.in_latin(event)
  match mode.shown {
    :waiting => {}
    :drawing => commands.make(@listener.press(key, commands.in_maker) else return)
    :playing | :trying => commands.carry_out(@listener.press(key, commands.all) else return)
  }
}

view Page() {
  <div class="game light" on.keydown={hear_key(event)}>
    <Header/>
    match mode.shown {
      :waiting => <main class="waiting"><p role="status">"Checking the gully…"</p></main>
      :drawing => {
        <main><Easel/><VerdictCaption/></main>
        <Toolbox/>
      }
      :playing | :trying => {
        <main>
          <Stage course={game.course} hour={billing.now.hour}/>
          <Caption on.choose={@overlay = :chooser}/>
        </main>
        <Panel/>
      }
    }
    if @overlay == :chooser {
      <Chooser on.close={@overlay = none} on.make={@overlay = :starter}/>
    }
    if @overlay == :starter { <Starter on.close={@overlay = none}/> }
    if @overlay == :help { <Help on.close={@overlay = none}/> }
    <Shield/>
    <dialog.ConfirmDialog/>
    <toasts.ToastList/>
  </div>
}

fn title() -> Text {
  match mode.shown {
    :waiting => "One moment"
    :drawing => "Making a gully"
    :playing | :trying => billing.now.title
  }
}

view Header() {
  <header>
    <div class="titles">
      <h1>"Right the Ankylosaur"</h1>
      <h2>{title()}</h2>
    </div>
    <HeaderButton label="Gullies" icon={icons.layout_grid} on.click={@overlay = :chooser}/>
    <HeaderButton label="Help" icon={icons.circle_question_mark} on.click={@overlay = :help}/>
    <HeaderButton
      label="Sound"
      icon={if settings.has_sound { icons.volume_2 } else { icons.volume_x }}
      aria-pressed={settings.has_sound}
      on.click={settings.toggle_sound()}
    />
  </header>
}

view HeaderButton(label: Str, icon: Drawing, ...button) {
  <button aria-label={label} ...><Icon name={icon}/><span class="wide-only">{label}</span></button>
}
