// The picture of the draft, which is drawn on by a pointer or the keys.
import ./dinosaur { Dinosaur }
import ./landscape { Boulder, Ferns, Moss, Rock, Sky }
import ./marks { BalancePoint, Footing }
import ./viewfinder { Viewfinder }
import ../drawing/bounds { Bounds }
import ../drawing/figure { Figure }
import ../drawing/point { Point }
import ../inspector
import ../maker
import ../rules/grid { Cell }
import ../rules/scene { place }

live bounds = Bounds(maker.layout.width(), maker.layout.height())
live ground = maker.layout.ground()

pub view Easel() {
  <Viewfinder bounds={@bounds}>
    <svg
      id="easel"
      class="picture hour-noon tool-{maker.tool.name}"
      viewBox={@bounds.view_box()}
      role="application"
      aria-label="The draft. The arrow keys move, and Space uses the tool."
      tabindex="0"
      autofocus
      on.pointerdown={press(event)}
      on.pointermove={maker.continue_stroke(event.id, cell_under(event))}
      on.pointerup={maker.end_stroke()}
      on.pointercancel={maker.end_stroke()}
      on.keydown={hear_key(event)}
    >
      <Sky width={@ground.width} height={@ground.height}/>
      <Rock ground={@ground}/>
      <Grid/>
      <Moss ground={@ground} ferns={maker.layout.ferns}/>
      <Ferns cell={maker.layout.ferns}/>
      for i, boulder in @ground.boulders key i { <Boulder middle={Point.middle_of(boulder)}/> }
      <Animal/>
      if inspector.sites is some(sites) {
        for cell, par in sites.pars key (cell.x, cell.y) { <Site cell={cell} par={par}/> }
      }
      <g class="cursor" transform="translate({maker.cursor.x} {maker.cursor.y})">
        <rect class="border" width="1" height="1"/>
        <rect width="1" height="1"/>
      </g>
    </svg>
  </Viewfinder>
  <p id="cursor" class="sr-only" aria-live="polite">
    "Column {maker.cursor.x}, row {maker.cursor.y}"
    if inspector.sites?.pars.get(maker.cursor) is some(par) { ", par {par}" }
  </p>
}

// In play the squares show only in the sky, but here the rock's are needed too.
view Grid() {
  columns = List.filled_by(@ground.width + 1, x => "M{x} 0V{@ground.height}")
  rows = List.filled_by(@ground.height + 1, y => "M0 {y}H{@ground.width}")

  <path class="lines" d={(columns + rows).join("")}/>
}

// The squares at fault lie over the animal, and under its balance point.
view Animal() {
  animal = maker.layout.animal()
  figure = Figure(animal)
  center = figure.locate(figure.center)

  <Dinosaur figure={figure} mood={:puzzled}/>
  if inspector.fault is some(fault) {
    for cell in fault.squares key (cell.x, cell.y) {
      <rect class="at-fault" x={cell.x} y={cell.y} width="1" height="1" rx=".1"/>
    }
  }
  if place(@ground, animal) is some(scene) { <Footing scene={scene} center={center}/> }
  <BalancePoint class="balance-point" at={center}/>
}

view Site(cell: Cell, par: Int) {
  <g class="site" transform="translate({cell.x} {cell.y})">
    <rect x=".05" y=".05" width=".9" height=".9" rx=".2"/>
    <text transform="translate(.5 .5) scale(.04)">{par}</text>
  </g>
}

fn cell_under(event: PointerEvent) -> Cell {
  @bounds.cell_at(Point(event.x / event.width, event.y / event.height))
}

// A press that isn't for drawing is left to the viewfinder, to pan and zoom by.
fn press(event: PointerEvent) {
  if maker.tool == :pan or event.button != 0 { return }
  event.stop_propagation()
  maker.begin_stroke(event.id, cell_under(event))
}

// With Shift, an arrow uses the tool on the square that it moves to.
fn hear_key(event: KeyEvent) {
  if event.ctrl or event.alt or event.meta { return }
  match event.key {
    "ArrowLeft" => maker.move_cursor(-1, 0)
    "ArrowRight" => maker.move_cursor(1, 0)
    "ArrowUp" => maker.move_cursor(0, -1)
    "ArrowDown" => maker.move_cursor(0, 1)
    " " | "Enter" => {}
    else => return
  }

  // An Enter that repeats may still be held from choosing a card.
  uses_tool = if event.key.starts_with("Arrow") { event.shift } else { not event.repeat }
  if uses_tool { maker.use_tool_at_cursor() }
  viewfinder.look_at(@bounds.share_of(Point.middle_of(maker.cursor)))
  event.prevent_default()
  event.stop_propagation()
}
