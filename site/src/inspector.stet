// Checks the draft while the player draws. What's known is kept with the layout that it's about, so
// it's never shown for another.
import ./maker
import ./mode
import ./rules/check { Check, Verdict, most_positions }
import ./rules/course { Course }
import ./rules/faults { Fault, course_of, start_of, suits_ferns }
import ./rules/grid { Cell }
import ./rules/layout { Layout }
import ./rules/search { Coverage, Survey }
import ./rules/wriggle { Rest }
import ./slices { in_slices }

// The squares on which the ferns would give a way home, each with its par.
pub data Sites { pars: Map<Cell, Int>, coverage: Coverage }

var report: (Layout, Verdict)? = none
var surveyed: (Rest, Sites)? = none

pub live fault = fault_in(maker.layout)

// It's none while there's a fault.
pub live course = sound_course(maker.layout)

// It's none while there's a fault, and while the check goes on.
pub live verdict = if @report is some((checked, found)) and checked == maker.layout {
  some(found)
} else {
  none
}

pub live solved = if @verdict is some(:par(found)) { some(found) } else { none }

// It's none while anything but the ferns is at fault. Moving them doesn't change it.
pub live start = sound_start(maker.layout)

live is_planting = mode.is_in_maker and maker.tool == :ferns

pub live sites = if @is_planting and @surveyed is some((from, found)) and from == @start {
  some(found)
} else {
  none
}

fn sound_course(layout: Layout) -> Course? {
  course_of(layout) catch _ { return none }
}

fn sound_start(layout: Layout) -> Rest? {
  start_of(layout) catch _ { return none }
}

fn fault_in(layout: Layout) -> Fault? {
  _ = course_of(layout) catch found { return found }
  none
}

task check_the_draft {
  run while mode.is_in_maker
  restart on maker.layout

  if @verdict is not none { return }
  var check = Check(maker.layout) catch _ { return }
  found = await in_slices(() => check.advance())
  @report = (check.layout, found)
}

task find_sites {
  run while @is_planting
  restart on @start

  if @sites is not none { return }
  from = @start else return
  var survey = Survey(from.scene, most_positions)
  coverage = await in_slices(() => survey.advance())
  @surveyed =
    (from, Sites { pars: survey.pars.filter((cell, _) => suits_ferns(from, cell)), coverage })
}
