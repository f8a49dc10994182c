// A card goes at its first click. Stet drops the rest of a double click, but not the press that
// begins it, which would paint or move the focus. So this covers that spot for a moment.
const double_click_time = 500ms

// With its time, another press on the very same spot starts the wait again.
data Spot { x: F64, y: F64, is_wide: Bool, time: F64 }

var spot: Spot? = none

// A finger or a pen comes down further from where it was than a mouse does.
pub fn cover(event: PointerEvent) {
  is_wide = event.touch or event.pen
  @spot = Spot { x: event.client_x, y: event.client_y, is_wide, time: event.time_stamp }
}

task lift_in_time {
  run while @spot is not none
  restart on @spot

  await sleep(double_click_time)
  @spot = none
}

task lift_at_another_press {
  run while @spot is not none

  await Window.wait_for_press_outside(".shield")
  @spot = none
}

pub view Shield() {
  if @spot is some(covered) {
    <div
      class="shield"
      class.wide={covered.is_wide}
      style.left="{covered.x}px"
      style.top="{covered.y}px"
      role="presentation"
      on.pointerdown={cover(event)}
      on.mousedown={event.prevent_default()}
    ></div>
  }
}
