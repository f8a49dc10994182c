// The list of gullies, with the player's best and unfinished attempt in each.
import icons { Icon }
import storage
import ./cards { Card, Cards }
import ./fronds { Fronds }
import ./popup { Popup }
import ../attempts
import ../game
import ../gullies
import ../records
import ../rules/design { Design }
import ../rules/gully { Gully }
import ../rules/layout { Layout }
import ../shelf
import ../visits

pub view Chooser(on.close, on.make) {
  <Popup title="Choose a gully" on.close={on.close()}>
    <div class="top">
      <p id="total">
        <Icon name={icons.leaf}/>"{records.fronds_earned} of {3 * gullies.all.size} fronds"
      </p>
      <button class="primary" on.click={on.make()}>
        <Icon name={icons.pencil}/>"Make a gully"
      </button>
    </div>
    <Cards id="twelve">
      for index, gully in gullies.all key index {
        <li>
          <Card
            layout={Layout.of(gully.course)}
            aria-current={index == game.gully_index}
            autofocus={index == game.gully_index}
            on.click={
              visits.open(gully)
              on.close()
            }
          >
            <strong>"{index + 1}. {gully.name}"</strong>
            <Standing gully={gully}/>
          </Card>
        </li>
      }
    </Cards>
    <YourGullies on.close={on.close()}/>
  </Popup>
}

view YourGullies(on.close) {
  task find_pars {
    restart on shelf.designs

    for design in copy shelf.designs { _ = await shelf.solve(design.layout) }
  }

  <section id="yours" tabindex="-1" aria-label="Your gullies">
    <h3>"Your gullies"</h3>
    if shelf.designs.is_empty() {
      <p class="muted">"None yet. Make one, or open a friend's link."</p>
    }
    <Cards>
      for index, design in shelf.designs key design.layout.key() {
        <MadeGully index={index} design={design} on.close={on.close()}/>
      }
    </Cards>
  </section>
}

data Sharing { name: Text, link: Text, is_copied: Bool }

view MadeGully(index: Int, design: Design, on.close) {
  live gully = shelf.gully_of(design)
  live is_current = design.layout == game.gully.layout

  // Once it's been asked for, the link is shown too, in case the browser won't copy it.
  var sharing: Sharing? = none

  action copy_link() {
    skip if running

    claim never uses Storage

    link = visits.link_to(design)
    @sharing = Sharing { name: design.name, link, is_copied: await Clipboard.write(link) }
    await next_draw()
    Window.scroll_into_view("chores-{index}")
  }

  <li class="made">
    <Card
      layout={design.layout}
      aria-current={@is_current}
      autofocus={@is_current}
      on.click={
        visits.open_made(design)
        on.close()
      }
    >
      <strong>{design.name}</strong>
      if @gully is some(found) { <Standing gully={found}/> } else { <small>"Checking…"</small> }
    </Card>
    <div id="chores-{index}" class="chores">
      <button
        class="ghost small"
        aria-label="Copy the link to {design.name}"
        on.click={copy_link()}
      >
        <Icon name={icons.link}/>"Copy link"
      </button>
      <button
        class="ghost small"
        aria-label="Delete {design.name}"
        on.click={await shelf.delete_if_confirmed(design)}
      >
        <Icon name={icons.trash_2}/>"Delete"
      </button>
      if @sharing is some(shared) and shared.name == design.name {
        <small role="status">
          if shared.is_copied { "Copied." } else { "Copy it from here:" }
        </small>
        <input readonly aria-label="Link to {design.name}" value={shared.link}/>
      }
    </div>
  </li>
}

view Standing(gully: Gully) {
  var count = game.wriggles_in(gully)
  live other_tabs = storage.watch(
    attempts.prefix + gully.key(),
    on.outside_change: @count = game.wriggles_in(gully),
  )

  <span class="standing">
    <small>{standing(gully)}</small>
    <Fronds earned={records.fronds_for(gully)}/>
  </span>
  if @count > 0 {
    <small class="attempt">"{@count.with_noun("wriggle", "wriggles")} in"</small>
  }
}

fn standing(gully: Gully) -> Text {
  best = records.fewest(gully) else return "Par {gully.par()}"
  "Par {gully.par()}, best {best}"
}
