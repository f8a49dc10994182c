// Goes to a gully. A made one has to be checked first, which can take a while.
import browser
import router
import widgets/toasts
import ./game
import ./gullies
import ./mode
import ./records
import ./rules/check { Solved }
import ./rules/design { Design, Name, read_link }
import ./rules/gully { Gully }
import ./shelf
import ./words

type Destination = usual | made(Design) | link(Text)

pub live is_traveling = travel.running

pub fn open(gully: Gully) {
  travel.stop()
  mode.play(chosen: gully)
}

pub fn open_made(design: Design) { travel(:made(design)) }

pub fn keep_and_open(name: Name, solved: Solved) {
  open(shelf.keep(name, solved))
  toasts.show("It's under Your gullies, with a link to send.", kind: :success)
}

pub fn open_maker() {
  travel.stop()
  mode.enter_maker()
}

// It leaves out any query, which may hold this visitor's tracking id.
pub fn link_to(design: Design) -> Text {
  "{window.origin}{own_address().cut('?').0}#{design.to_link()}"
}

fn own_address() -> Text { router.url.cut('#').0 }

// The link leaves the address, or a reload would open it again.
pub fn follow_link(link: Str) {
  travel(:link(link))
  router.replace(Href.on_this_site(own_address()) else "/")
}

pub fn open_usual() {
  if game.opened is none and mode.shown == :playing { travel(:usual) }
}

action travel(destination: Destination) {
  restart if running

  match destination {
    :usual => {}
    :made(design) => if await checked(design) is some(gully) { return mode.play(chosen: gully) }
    :link(link) => {
      if read_link(link) is some(design) and await shelf.solve(design.layout) is some(solved) {
        return mode.play(chosen: shelf.add(design.name, solved))
      }

      toasts.show(words.bad_link, kind: :error, duration: 0s)
    }
  }

  await return_to_usual()
}

// That's the one that was last opened. Going back to it saves nothing.
fn return_to_usual() {
  mode.play()
  if game.opened is not none { return }
  design = shelf.find(records.last_opened) else return game.show(records.first_shown)
  game.show(await checked(design) else gullies.all[0])
}

fn checked(design: Design) -> Gully? {
  Gully.made(design.name, try await shelf.solve(design.layout))
}
