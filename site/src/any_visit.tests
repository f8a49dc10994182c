// Two tabs play, reload and change gullies at random. They're compared with a plain account of what
// each should show, which keeps whole positions, and never replays anything.
import random
import test_tabs { BrowserTab, css, open_tab, wait }
import ./controls { Control }
import ./drawing/film { Shot }
import ./exploring { control_for }
import ./gullies
import ./reading { choose, open_muted, text_of, transform_of }
import ./rules/ferns { is_home }
import ./rules/wriggle { Rest, wriggle }

with test_tabs

// An act is paired with its tab's index. `onward` is the next move of the gully's solution, so that
// some runs get home.
type Act = press(Control) | onward | undo | restart | reload | open(Int)

// Each rest that Undo can go back to, with its count, and then the one that's shown.
type Trail = List<(Rest, Int)>

data Visit { gully: Int, trail: Trail }
data Model { visits: List<Visit>, kept: List<Trail>, best: List<Int?>, last_opened: Int = 0 }

test "whatever two tabs do, each shows the attempt that it should" {
  set_time_limit(300s)
  common: List<Act> = [:onward, :onward, :undo, :restart, :reload, :open(0), :open(1)]
  choices = common + common + Control.all.map(control => Act.press(control))

  // A page is too slow to play for the hundreds of runs that a test with parameters gets.
  var dice = random.new(each(0..6))
  var acts = List<(Int, Act)>()
  for _ in 0..40 {
    acts.push((dice.below(2), choices[dice.below(choices.size)]))
  }

  compare_with_model(acts)
}

test "an arrival that's undone, restarted or left by another tab is kept as it should be" {
  set_time_limit(120s)
  home: List<(Int, Act)> = [(0, :onward), (1, :reload), (0, :onward), (0, :onward)]
  then: List<(Int, Act)> = each(
    [(0, :undo), (0, :reload)],
    [(0, :restart), (0, :reload), (0, :undo), (1, :reload)],
    [(1, :press(:front_leg)), (0, :open(0))],
    [(0, :open(0)), (0, :undo), (1, :open(0)), (1, :reload)],
  )

  compare_with_model(home + then)
}

fn compare_with_model(acts: [(Int, Act)]) {
  tabs = [open_muted(), open_tab("/")]
  for tab in tabs { tab.set_frame_rate(10) }
  var model = Model {
    visits: List.filled(2, Visit { gully: 0, trail: afresh(0) }),
    kept: [afresh(0), afresh(1)],
    best: [none, none],
  }

  for (at, act) in acts {
    take_act(tabs[at], model.visits[at], act)
    model.follow(at, act)
    for i, tab in tabs { model.expect_shown(i, tab) }
  }

  // Every step of Undo has to come back too.
  for act in [Act.reload] + List.filled(acts.size, Act.undo) {
    if act == :undo and model.visits[0].trail.size == 1 { break }
    take_act(tabs[0], model.visits[0], act)
    model.follow(0, act)
    model.expect_shown(0, tabs[0])
  }
}

fn take_act(tab: BrowserTab, visit: Visit, act: Act) {
  match act {
    :press(control) => tab.press(control.keys)
    :onward => tab.press(visit.onward().keys)
    :undo => tab.press("u")
    :restart => tab.press("r")
    :reload => tab.reload()
    :open(gully) => choose(tab, gully + 1)
  }

  // Only a wriggle takes any time.
  if act is :press(_) | :onward {
    while tab.count(css(".handle, .arrived")) == 0 { wait(500ms) }
  }
}

fn afresh(gully: Int) -> Trail { [(gullies.all[gully].course.start, 0)] }

fn Visit.now(self) -> (Rest, Int) { @trail[@trail.size - 1] }
fn Visit.is_over(self) -> Bool { is_home(@now().0.scene, gullies.all[@gully].course.ferns) }

fn Visit.onward(self) -> Control {
  solution = gullies.all[@gully].solution
  control_for(solution[@now().1 % solution.size])
}

fn Model.follow(edit self, at: Int, act: Act) {
  var visit = copy @visits[at]
  (rest, count) = copy visit.now()
  match act {
    :onward => return @follow(at, :press(visit.onward()))
    :press(control) => {
      if visit.is_over() { return }
      outcome = wriggle(rest.scene, control.move(rest.scene.animal.pose)) catch _ { return }
      visit.trail.push((outcome.rest, count + 1))
      if visit.is_over() {
        @best[visit.gully] = min(count + 1, @best[visit.gully] else count + 1)
      }
    }
    :undo => if visit.trail.size > 1 { _ = visit.trail.pop() } else { return }
    :restart => if count > 0 { visit.trail.extend(afresh(visit.gully)) } else { return }
    :reload => return @arrive(at, @last_opened)
    :open(gully) => {
      if gully != visit.gully or visit.is_over() { @arrive(at, gully) }
      return
    }
  }

  @kept[visit.gully] = if visit.is_over() { afresh(visit.gully) } else { visit.trail }
  @visits[at] = visit
}

fn Model.arrive(edit self, at: Int, gully: Int) {
  @visits[at] = Visit { gully, trail: @kept[gully] }
  @last_opened = gully
}

fn Model.expect_shown(self, at: Int, tab: BrowserTab) {
  visit = @visits[at]
  (rest, count) = visit.now()
  best = @best[visit.gully].map(it => "{it}") else "–"
  expect text_of(tab, ".score dd") == "{count}|{gullies.all[visit.gully].par()}|{best}"
  expect tab.is_disabled("Undo") == (visit.trail.size == 1)
  figure = Shot(rest).figure
  expect transform_of(tab, ".balance-point") == "translate({figure.locate(figure.center).svg()})"
}
