// Goes to a gully. A made one has to be checked first, which can take a while.
import widgets/toasts
import ./game
import ./gullies
import ./maker
import ./records
import ./rules/check { Solved }
import ./rules/design { Design, Name }
import ./rules/gully { Gully }
import ./shelf

type Destination = usual | made(Design)

pub live is_waiting = travel.running

pub fn open(gully: Gully) {
  travel.stop()
  arrive(gully)
}

pub fn open_made(design: Design) { travel(:made(design)) }

pub fn keep_and_open(name: Name, solved: Solved) {
  open(shelf.keep(name, solved))
  toasts.show("It's under Your gullies, with a link to send.", kind: :success)
}

pub fn open_maker() {
  travel.stop()
  maker.open()
}

fn arrive(gully: Gully) {
  maker.close()
  game.open(gully)
}

task begin {
  if not maker.is_open { travel(:usual) }
}

action travel(destination: Destination) {
  restart if running

  if destination is :made(design) and await checked(design) is some(gully) {
    arrive(gully)
  } else {
    await return_to_usual()
  }
}

// That's the one that was last opened. Going back to it saves nothing.
fn return_to_usual() {
  maker.close()
  if game.is_trying { game.resume() }
  if not game.is_standing_in { return }
  design = shelf.find(records.last_opened) else return game.show(records.first_shown)
  game.show(await checked(design) else gullies.all[0])
}

fn checked(design: Design) -> Gully? {
  Gully.made(design.name, try await shelf.solve(design.layout))
}
