// The state of the maker: the draft, its Undo and the tool in hand.
import json { Json }
import extra/undo
import widgets/shortcuts { Keys }
import ./controls { Control }
import ./game
import ./rules/grid { Cell, line_between }
import ./rules/layout { Layout }
import ./words

pub table Tool | label: Str | keys: Keys {
  rock         | "Rock"     | "1"
  eraser       | "Erase"    | "2"
  boulder      | "Boulder"  | "3"
  ferns        | "Ferns"    | "4"
  animal       | "Animal"   | "5"
  pan          | "Pan"      | "6"
}

data Draft { name: Text, layout: Layout }
Draft is Json { is_saved = true }

// All that one pointer does while it's down is one step of Undo.
data Stroke { pointer: Int, last: Cell, before: Layout }

const draft_key = "draft"
const open_key = "is-making"

var draft = saved_draft()
var history = undo.History<Layout>.new(max_steps: Size.max_items())
var stroke: Stroke? = none

pub var is_open = saved_draft() is not none and Storage.get(:session, open_key) is not none
pub var is_saved = true
pub var tool = Tool.rock

// The square that the keyboard is at.
pub var cursor = Cell(0, 0)

// Why the latest change was refused, if it was.
pub var excuse: Text? = none

pub live has_draft = @draft is not none
pub live layout = @draft?.layout else Layout.blank(20, 12)
pub live name = @draft?.name else ""
pub live can_undo = @history.can_undo()

fn saved_draft() -> Draft? { json.try_decode<Draft>(try Storage.get(:local, draft_key)) }

fn save(take next: Draft) {
  @excuse = none
  if @draft == next { return }
  @is_saved = Storage.set(:local, draft_key, json.encode(next))
  @draft = next
}

fn draw(take next: Layout) { save(Draft { name: @name, layout: next }) }

// Makes a change as one step of Undo.
fn change(take next: Layout) {
  end_stroke()
  if @has_draft and next != @layout { @history.record(@layout) }
  draw(next)
}

// Undo brings back the draft that this replaces.
pub fn start(first: Layout, title: Str) {
  change(first)
  rename(title)
  @tool = :rock
}

pub fn open() {
  if game.is_trying { game.resume() }
  @is_open = true
  @cursor = Cell(@layout.width() / 2, @layout.height() / 2)
  _ = Storage.set(:session, open_key, "true")
}

pub fn close() {
  end_stroke()
  @is_open = false
  _ = Storage.set(:session, open_key, none)
}

pub fn rename(title: Str) { save(Draft { name: title, layout: @layout }) }

pub fn pick(next: Tool) {
  end_stroke()
  @tool = next
  @excuse = none
}

pub fn turn_round() { change(@layout.turned_round()) }

pub fn pose(control: Control) {
  posed = @layout.posed(control.move(@layout.pose)) catch refusal {
    @excuse = words.excuse(control.part, refusal)
    return
  }

  change(posed)
}

pub fn take_back() {
  end_stroke()
  var earlier = @layout
  if @history.undo(edit earlier) { draw(earlier) }
  @cursor = @layout.nearest(@cursor)
}

pub fn move_cursor(across: Int, down: Int) {
  @cursor = @layout.nearest(@cursor.moved(across, down))
}

pub fn use_tool_at_cursor() {
  end_stroke()
  before = @layout
  use_tool([@cursor])
  if @layout != before { @history.record(before) }
}

// It takes over from any stroke that's under way, as when a second finger comes down.
pub fn begin_stroke(pointer: Int, cell: Cell) {
  end_stroke()
  @stroke = Stroke { pointer, last: cell, before: @layout }
  use_tool([cell])
}

// A quick pointer skips squares, so they're filled in. A drag leaves no trail of boulders.
pub fn continue_stroke(pointer: Int, cell: Cell) {
  under_way = @stroke else return
  if pointer != under_way.pointer or cell == under_way.last or @tool == :boulder { return }
  @stroke = Stroke { ..under_way, last: cell }
  use_tool(line_between(under_way.last, cell))
}

pub fn end_stroke() {
  ended = @stroke.take() else return
  if @layout != ended.before { @history.record(ended.before) }
}

fn use_tool(cells: [Cell]) {
  var next = @layout
  for cell in cells {
    if not next.has(cell) { continue }
    @cursor = cell
    next = used_on(next, cell, @tool) else {
      @excuse = words.too_many_boulders
      return
    }
  }

  draw(next)
}

fn used_on(before: Layout, cell: Cell, used: Tool) -> Layout? {
  match used {
    :rock => before.painted(cell, :rock)
    :eraser => before.painted(cell, :air)
    :boulder => before.painted(cell, :boulder)
    :ferns => Layout { ..before, ferns: cell }
    :animal => Layout { ..before, middle: cell }
    :pan => before
  }
}
