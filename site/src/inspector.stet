// Checks the draft while the player draws. What's known is kept with the layout that it's about, so
// it's never shown for another.
import ./maker
import ./rules/check { Check, Verdict }
import ./rules/faults { Fault, course_of }
import ./rules/layout { Layout }
import ./slices { in_slices }

var report: (Layout, Verdict)? = none

pub live fault = fault_in(maker.layout)

// It's none while there's a fault, and while the check goes on.
pub live verdict = if @report is some((checked, found)) and checked == maker.layout {
  some(found)
} else {
  none
}

fn fault_in(layout: Layout) -> Fault? {
  _ = course_of(layout) catch found { return found }
  none
}

task check_the_draft {
  run while maker.is_open
  restart on maker.layout

  if @verdict is not none { return }
  var check = Check(maker.layout) catch _ { return }
  found = await in_slices(() => check.advance())
  @report = (check.layout, found)
}
