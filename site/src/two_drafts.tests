// The browser keeps one draft, which all its tabs share.
import random
import test_tabs { BrowserTab, css, open_tab }
import ./making { dab, easel, open_draft, start_draft }
import ./reading { choose, open_muted, rock_in }

with test_tabs

const go_on = "Go on with your draft"

test "a second tab offers the first's draft, and Undo brings it back from a new one" {
  set_time_limit(120s)
  (first, second) = (open_muted(), open_tab("/"))
  start_draft(first, "Blank, 20 by 12")
  first.type("Name", "Mine")
  for x in 1..=3 { dab(first, "Rock", x, 3) }

  second.click("Gullies")
  second.click("Make a gully")
  expect second.is_visible(go_on) and second.is_visible("Mine")
  second.click("Blank, 32 by 18")
  second.click("Undo")
  first.reload()
  for tab in [first, second] {
    expect tab.attribute(easel, "viewBox") == "-0.4 -0.6 20.8 12.6"
    expect rock_in(tab, 20, 12) == [(1, 3), (2, 3), (3, 3)]
  }
}

test "a tab that knew an earlier state of the draft goes on from the latest" {
  set_time_limit(120s)
  first = open_draft("Blank, 20 by 12")
  dab(first, "Rock", 1, 3)
  choose(first, 1)
  second = open_tab("/")
  start_draft(first, go_on)
  for x in 2..=4 { dab(first, "Rock", x, 3) }
  first.type("Name", "Later")
  start_draft(second, go_on)
  dab(second, "Rock", 1, 1)
  first.reload()
  expect rock_in(first, 20, 12) == [(1, 1), (1, 3), (2, 3), (3, 3), (4, 3)]
  expect first.value("Name") == "Later"
}

test "a draft that couldn't be saved is offered beside one that another tab has saved since" {
  set_time_limit(120s)
  first = open_draft("Blank, 20 by 12")
  second = open_tab("/")
  first.set_storage_full(true)
  dab(first, "Rock", 9, 5)
  first.click("Gullies")
  first.click("Make a gully")
  expect first.texts(css("dialog strong")) == [go_on]

  first.set_storage_full(false)
  start_draft(second, go_on)
  dab(second, "Rock", 11, 5)
  expect first.texts(css("dialog strong")) == [go_on, "Go on with another tab's draft"]
  (mine, theirs) = ([(9, 5)], [(11, 5)])
  (card, shown, undone) =
    each((go_on, mine, theirs), ("Go on with another tab's draft", theirs, mine))
  first.click(card)
  expect rock_in(first, 20, 12) == shown
  first.click("Undo")
  expect rock_in(first, 20, 12) == undone
}

test "of two tabs that stay in the maker, each keeps its drawing, and the last change is saved" {
  set_time_limit(120s)
  (first, second) = (open_draft("Blank, 20 by 12"), open_tab("/"))
  start_draft(second, go_on)
  dab(first, "Rock", 9, 5)
  dab(second, "Rock", 11, 5)
  expect rock_in(first, 20, 12) == [(9, 5)] and rock_in(second, 20, 12) == [(11, 5)]
  first.reload()
  expect rock_in(first, 20, 12) == [(11, 5)]
}

type Act = paint | undo | leave | reload | fill_storage(Bool) | choose(card: Text, undoes: Bool)

// `drawing` is the outline of its rock.
data Seen { name: Text, drawing: Text? }

// `held` is the draft that it last showed, or loaded with. It's behind if another tab has saved
// since it last saved, loaded or chose a card.
data Drafter { held: Seen? = none, is_saved: Bool = true, is_behind: Bool = false }

test "whatever two tabs do, the right draft is offered, and no choice loses a drawing" {
  set_time_limit(300s)
  var choices: List<Act> = [:undo, :leave, :reload, :fill_storage(true), :fill_storage(false)]
  choices.extend(List.filled(6, Act.paint))
  for card in [go_on, go_on, "Blank, 20 by 12"] {
    choices.extend([:choose(card, false), :choose(card, true)])
  }

  var dice = random.new(each(0..6))
  tabs = [open_muted(), open_tab("/")]
  var drafters = [Drafter {}, Drafter {}]
  var saved: Seen? = none
  for step in 0..40 {
    at = dice.below(2)
    (tab, act) = (tabs[at], choices[dice.below(choices.size)])
    stored = tab.stored(:local, "draft")
    match act {
      :paint => if is_making(tab) { paint_and_name(tab, step) }
      :undo => if is_making(tab) { tab.press_in(easel, "u") }
      :leave => choose(tab, 1)
      :reload => {
        tab.reload()
        drafters[at] = Drafter { held: saved }
      }
      :fill_storage(is_full) => tab.set_storage_full(is_full)
      :choose(card, undoes) => {
        if card == go_on and saved is none and drafters[at].held is none { continue }
        expect_sound_choice(tab, drafters[at], saved, card, undoes)
        drafters[at].is_behind = false
      }
    }

    if not is_making(tab) { continue }
    drafters[at].held = seen_in(tab)
    drafters[at].is_saved = tab.count(css(".alert")) == 0
    if tab.stored(:local, "draft") != stored {
      saved = seen_in(tab)
      for i, edit drafter in drafters { drafter.is_behind = i != at }
    }
  }
}

fn is_making(tab: BrowserTab) -> Bool { tab.count(easel) == 1 }

fn seen_in(tab: BrowserTab) -> Seen {
  Seen { name: tab.value("Name"), drawing: tab.attribute(css(".rock"), "d") }
}

// Each step has its own square and name.
fn paint_and_name(tab: BrowserTab, step: Int) {
  dab(tab, "Rock", 7 + step % 8, 3 + step / 8)
  tab.type("Name", "{step}")
}

fn expect_sound_choice(tab: BrowserTab, before: Drafter, saved: Seen?, card: Str, undoes: Bool) {
  start_draft(tab, card)
  if card == go_on {
    expect seen_in(tab) == if before.is_saved { saved } else { before.held }
  }

  if not undoes { return }
  var reached: List<Text?> = [seen_in(tab).drawing]
  for _ in 0..2 {
    tab.press("u")
    reached.push(seen_in(tab).drawing)
  }

  if before.held is some(own) { expect reached.has(own.drawing) }

  // Otherwise what's saved is only an earlier state of this tab's own draft.
  if saved is some(latest) and (before.is_saved or before.is_behind) {
    expect reached[..2].has(latest.drawing)
  }
}
