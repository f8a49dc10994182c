// The maker's tools and buttons.
import browser
import icons { Drawing, Icon }
import ./pad { PosePad }
import ./panel { Sidebar }
import ../drafts
import ../inspector
import ../maker { Tool }
import ../mode
import ../rules/design { Name, longest_name }
import ../rules/layout { most_boulders }
import ../visits
import ../words

table look_of(tool: Tool) -> (Drawing, Text) {
  :rock    => (icons.mountain, "Press or drag to paint rock.")
  :eraser  => (icons.eraser, "Press or drag to erase rock and boulders.")
  :boulder => (icons.circle, "Press a square to place a boulder, up to {most_boulders} in all.")
  :ferns   => (icons.leaf, "Looking for squares that give a way home…")
  :animal  => (icons.turtle, "Press or drag to move the animal.")
  :pan     => (icons.hand, "Zoom in, and drag the picture to see the rest of it.")
}

pub view Toolbox() {
  <Sidebar>
    <div class="kit" role="group" aria-label="Tools">
      for tool in Tool.all {
        <button aria-pressed={tool == maker.tool} on.click={maker.pick(tool)}>
          <Icon name={look_of(tool).0}/>{tool.label}
        </button>
      }
    </div>
    <p id="guidance" role="status">{guidance()}</p>
    <PosePad/>
    <div class="actions">
      <button on.click={maker.turn_round()}>
        <Icon name={icons.arrow_left_right}/>"Turn round"
      </button>
      <button disabled={not maker.can_undo} on.click={maker.take_back()}>
        <Icon name={icons.undo_2}/>"Undo"
      </button>
      <button
        disabled={inspector.course is none}
        on.click={mode.try_out(inspector.course else return)}
      >
        <Icon name={icons.play}/>"Try it"
      </button>
    </div>
    <Keeping/>
    if not drafts.is_saved {
      <p class="alert warning" role="alert">
        "This browser can't save the draft, so it lasts until the page is closed or reloaded."
      </p>
    }
  </Sidebar>
}

view Keeping() {
  live name = Name.of(maker.name)

  <form on.submit={visits.keep_and_open(@name else return, inspector.solved else return)}>
    <input
      id="name"
      aria-label="Name"
      placeholder="Name it, to keep it"
      autocomplete="off"
      aria-invalid={@name is none and not maker.name.is_empty()}
      value={maker.name}
      on.beforeinput={if is_stray_undo(event) { event.prevent_default() }}
      on.input={if not is_stray_undo(event) { maker.rename(value) }}
    />
    <button class="primary" disabled={@name is none or inspector.solved is none}>"Keep"</button>
  </form>
  if @name is none and not maker.name.is_empty() {
    <p class="danger" role="alert">
      "A name has 1 to {longest_name} characters, and can't be blank."
    </p>
  }
}

// The browser's own undo and redo go to the field that was typed in last, wherever the focus is.
// One that an extension asks for can't be prevented, and is only ignored.
fn is_stray_undo(event: TextEvent) -> Bool {
  event.input_type.starts_with("history") and document.active_element?.id != "name"
}

fn guidance() -> Text {
  if maker.excuse is some(excuse) { return excuse }
  if maker.tool != :ferns { return look_of(maker.tool).1 }
  if inspector.start is none { return "Mend what's marked, to see where the ferns can go." }
  sites = inspector.sites else return look_of(:ferns).1
  words.describe_sites(not sites.pars.is_empty(), sites.coverage)
}
