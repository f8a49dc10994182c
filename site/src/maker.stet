// The state of the maker: the tool in hand, the changes that it makes to the draft, and their Undo.
import extra/undo
import widgets/shortcuts { Keys }
import ./controls { Control }
import ./drafts { Draft, Whose }
import ./rules/grid { Cell, line_between }
import ./rules/layout { Layout }
import ./words

pub table Tool | label: Str | keys: Keys {
  rock         | "Rock"     | "1"
  eraser       | "Erase"    | "2"
  boulder      | "Boulder"  | "3"
  ferns        | "Ferns"    | "4"
  animal       | "Animal"   | "5"
  pan          | "Pan"      | "6"
}

// All that one pointer does while it's down is one step of Undo. A key makes a stroke of one
// square, with no pointer.
data Stroke { pointer: Int?, last: Cell, before: Layout }

var history = undo.History<Layout>.new(max_steps: Size.max_items())
var stroke: Stroke? = none

pub var tool = Tool.rock

// The square that the keyboard is at.
pub var cursor = Cell(0, 0)

// Why the latest change was refused, if it was.
pub var excuse: Text? = none

pub live layout = drafts.own?.layout else Layout.blank(20, 12)
pub live name = drafts.own?.name else ""
pub live can_undo = @history.can_undo()

fn save(take next: Draft) {
  @excuse = none
  drafts.save(next)
}

fn draw(take next: Layout) { save(Draft { name: @name, layout: next }) }

// Every step of Undo is recorded here, once it's over. One that changed nothing doesn't count.
fn end_step(before: Layout) {
  if @layout != before { @history.record(before) }
}

// The very first draft has nothing before it for Undo to bring back.
fn in_one_step(make_change: fn()) {
  end_stroke()
  before = copy drafts.own
  make_change()
  if before is some(draft) { end_step(draft.layout) }
}

fn change(next: Layout) { in_one_step(() => draw(next)) }

// Takes up any draft that another tab has saved, as one step of Undo.
fn catch_up() {
  newer = drafts.find_newer() else return
  in_one_step(() => drafts.take_up(newer))
  @excuse = none
}

fn replace_with(next: Draft) {
  change(next.layout)
  rename(next.name)
}

// Of two drafts that are offered, Undo brings back the one that wasn't chosen.
pub fn go_on(whose: Whose) {
  unsaved = copy drafts.unsaved
  catch_up()
  if whose == :yours and unsaved is some(own) { replace_with(own) }
}

// Undo brings back the draft that was saved last, and then this tab's, if that's another.
pub fn start(first: Draft) {
  catch_up()
  replace_with(first)
  @tool = :rock
}

pub fn rename(title: Str) { save(Draft { name: title, layout: @layout }) }

pub fn pick(next: Tool) {
  end_stroke()
  @tool = next
  @excuse = none
}

pub fn turn_round() { change(@layout.turned_round()) }

pub fn pose(control: Control) {
  posed = @layout.posed(control.move(@layout.pose)) catch refusal {
    @excuse = words.excuse(control.part, refusal)
    return
  }

  change(posed)
}

pub fn take_back() {
  end_stroke()
  var earlier = @layout
  if @history.undo(edit earlier) { draw(earlier) }
  @cursor = @layout.nearest(@cursor)
}

pub fn center_cursor() { @cursor = Cell(@layout.width() / 2, @layout.height() / 2) }

pub fn move_cursor(across: Int, down: Int) {
  @cursor = @layout.nearest(@cursor.moved(across, down))
}

pub fn use_tool_at_cursor() {
  begin_stroke(none, @cursor)
  end_stroke()
}

// It takes over from any stroke that's under way, as when a second finger comes down.
pub fn begin_stroke(pointer: Int?, cell: Cell) {
  end_stroke()
  @stroke = Stroke { pointer, last: cell, before: @layout }
  use_tool([cell])
}

// A quick pointer skips squares, so they're filled in. A drag leaves no trail of boulders.
pub fn continue_stroke(pointer: Int, cell: Cell) {
  under_way = @stroke else return
  if pointer != under_way.pointer or cell == under_way.last or @tool == :boulder { return }
  @stroke = Stroke { ..under_way, last: cell }
  use_tool(line_between(under_way.last, cell))
}

pub fn end_stroke() {
  if @stroke.take() is some(ended) { end_step(ended.before) }
}

fn use_tool(cells: [Cell]) {
  var next = @layout
  for cell in cells {
    if not next.has(cell) { continue }
    @cursor = cell
    next = used_on(next, cell, @tool) else {
      @excuse = words.too_many_boulders
      return
    }
  }

  draw(next)
}

fn used_on(before: Layout, cell: Cell, used: Tool) -> Layout? {
  match used {
    :rock => before.painted(cell, :rock)
    :eraser => before.painted(cell, :air)
    :boulder => before.painted(cell, :boulder)
    :ferns => Layout { ..before, ferns: cell }
    :animal => Layout { ..before, middle: cell }
    :pan => before
  }
}
