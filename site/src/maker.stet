// The state of the maker: the draft, its Undo and the tool in hand.
import json { Json }
import storage
import extra/undo
import widgets/shortcuts { Keys }
import ./controls { Control }
import ./game
import ./rules/grid { Cell, line_between }
import ./rules/layout { Layout }
import ./words

pub table Tool | label: Str | keys: Keys {
  rock         | "Rock"     | "1"
  eraser       | "Erase"    | "2"
  boulder      | "Boulder"  | "3"
  ferns        | "Ferns"    | "4"
  animal       | "Animal"   | "5"
  pan          | "Pan"      | "6"
}

pub data Draft { name: Text, layout: Layout }
pub Draft is Json { is_saved = true }

// All that one pointer does while it's down is one step of Undo.
data Stroke { pointer: Int, last: Cell, before: Layout }

const draft_key = "draft"
const open_key = "is-making"

var draft = saved_draft()

// What the browser has now, and what it had when this tab last took that up or saved its own.
var in_browser = saved_draft()
var last_shared = saved_draft()

var history = undo.History<Layout>.new(max_steps: Size.max_items())
var stroke: Stroke? = none

pub var is_open = saved_draft() is not none and Storage.get(:session, open_key) is not none
pub var is_saved = true
pub var tool = Tool.rock

// The square that the keyboard is at.
pub var cursor = Cell(0, 0)

// Why the latest change was refused, if it was.
pub var excuse: Text? = none

live other_tabs = storage.watch(draft_key, on.outside_change: @in_browser = saved_draft())

// A draft that another tab has saved since.
pub live from_elsewhere = if @in_browser == @last_shared { none } else { @in_browser }

// The draft to go on with. One that couldn't be saved comes first, since no other tab has it.
pub live offered = if @is_saved and @from_elsewhere is not none { @from_elsewhere } else { @draft }

pub live layout = @draft?.layout else Layout.blank(20, 12)
pub live name = @draft?.name else ""
pub live can_undo = @history.can_undo()

fn saved_draft() -> Draft? { json.try_decode<Draft>(try Storage.get(:local, draft_key)) }

fn save(take next: Draft) {
  @excuse = none
  if @draft == next { return }
  @is_saved = Storage.set(:local, draft_key, json.encode(next))
  if @is_saved { note_shared(next) }
  @draft = next
}

fn note_shared(shared: Draft) {
  @in_browser = shared
  @last_shared = shared
}

fn draw(take next: Layout) { save(Draft { name: @name, layout: next }) }

// Makes a change as one step of Undo.
fn change(take next: Layout) {
  make_way_for(next)
  draw(next)
}

fn make_way_for(next: Layout) {
  end_stroke()
  if @draft is not none and next != @layout { @history.record(@layout) }
}

// Takes up any draft that another tab has saved, as one step of Undo.
pub fn catch_up() {
  // A page that was asleep may not have heard of it.
  @in_browser = saved_draft()
  latest = copy @from_elsewhere else return
  make_way_for(latest.layout)
  note_shared(latest)
  @draft = latest
  @is_saved = true
  @excuse = none
}

// If this tab's draft couldn't be saved, it stays, and Undo brings back the other tab's.
pub fn go_on() {
  unsaved = if @is_saved { none } else { copy @draft }
  catch_up()
  own = unsaved else return
  change(own.layout)
  rename(own.name)
}

// Undo brings back the draft that was saved last, and then this tab's, if that's another.
pub fn start(first: Layout, title: Str) {
  catch_up()
  change(first)
  rename(title)
  @tool = :rock
}

pub fn open() {
  if game.is_trying { game.resume() }
  @is_open = true
  @cursor = Cell(@layout.width() / 2, @layout.height() / 2)
  _ = Storage.set(:session, open_key, "true")
}

pub fn close() {
  end_stroke()
  @is_open = false
  _ = Storage.set(:session, open_key, none)
}

pub fn rename(title: Str) { save(Draft { name: title, layout: @layout }) }

pub fn pick(next: Tool) {
  end_stroke()
  @tool = next
  @excuse = none
}

pub fn turn_round() { change(@layout.turned_round()) }

pub fn pose(control: Control) {
  posed = @layout.posed(control.move(@layout.pose)) catch refusal {
    @excuse = words.excuse(control.part, refusal)
    return
  }

  change(posed)
}

pub fn take_back() {
  end_stroke()
  var earlier = @layout
  if @history.undo(edit earlier) { draw(earlier) }
  @cursor = @layout.nearest(@cursor)
}

pub fn move_cursor(across: Int, down: Int) {
  @cursor = @layout.nearest(@cursor.moved(across, down))
}

pub fn use_tool_at_cursor() {
  end_stroke()
  before = @layout
  use_tool([@cursor])
  if @layout != before { @history.record(before) }
}

// It takes over from any stroke that's under way, as when a second finger comes down.
pub fn begin_stroke(pointer: Int, cell: Cell) {
  end_stroke()
  @stroke = Stroke { pointer, last: cell, before: @layout }
  use_tool([cell])
}

// A quick pointer skips squares, so they're filled in. A drag leaves no trail of boulders.
pub fn continue_stroke(pointer: Int, cell: Cell) {
  under_way = @stroke else return
  if pointer != under_way.pointer or cell == under_way.last or @tool == :boulder { return }
  @stroke = Stroke { ..under_way, last: cell }
  use_tool(line_between(under_way.last, cell))
}

pub fn end_stroke() {
  ended = @stroke.take() else return
  if @layout != ended.before { @history.record(ended.before) }
}

fn use_tool(cells: [Cell]) {
  var next = @layout
  for cell in cells {
    if not next.has(cell) { continue }
    @cursor = cell
    next = used_on(next, cell, @tool) else {
      @excuse = words.too_many_boulders
      return
    }
  }

  draw(next)
}

fn used_on(before: Layout, cell: Cell, used: Tool) -> Layout? {
  match used {
    :rock => before.painted(cell, :rock)
    :eraser => before.painted(cell, :air)
    :boulder => before.painted(cell, :boulder)
    :ferns => Layout { ..before, ferns: cell }
    :animal => Layout { ..before, middle: cell }
    :pan => before
  }
}
