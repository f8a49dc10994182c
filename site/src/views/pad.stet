// The buttons that make the animal wriggle, both beside the picture and in it.
import widgets/shortcuts { KeyCaps }
import ../controls { Arrow, Control }
import ../drawing/figure { Figure }
import ../game
import ../maker
import ../projector
import ../rules/pose { Pose }
import ../scout
import ../words

pub view Pad() {
  <div class="pad" role="group" aria-label="Wriggles">
    for control in Control.all { <PadButton control={control}/> }
  </div>
}

// A button that can't move its part isn't disabled, so it keeps the focus and can say why.
view PadButton(control: Control) {
  scene = game.rest.scene

  <PartButton
    control={control}
    pose={scene.animal.pose}
    arrow={control.arrow(game.rest)}
    class.shut={projector.is_rolling or not control.is_open(scene)}
    class.hinted={scout.hint == control.move(scene.animal.pose)}
    disabled={game.has_arrived}
    on.click={game.press(control)}
    on.pointermove={game.consider(control)}
    on.pointerleave={game.consider(none)}
    on.focus={game.consider(control)}
    on.blur={game.consider(none)}
  />
}

// The same buttons set the pose that a draft starts in.
pub view PosePad() {
  pose = maker.layout.pose
  figure = Figure(maker.layout.animal())

  <div class="pad" role="group" aria-label="Pose">
    for control in Control.all {
      arrow = control.arrow_on(figure, pose)
      <PartButton
        control={control}
        pose={pose}
        arrow={arrow}
        class.shut={arrow is none}
        on.click={maker.pose(control)}
      />
    }
  </div>
}

view PartButton(control: Control, pose: Pose, arrow: Arrow?, ...button) {
  <button class="part-{control.part.name}" aria-label={words.describe(control.move(pose))} ...>
    <svg viewBox="-.4 -.4 .8 .8" aria-hidden="true"><Token degrees={arrow?.degrees}/></svg>
    <span>{words.part_name(control.part)}</span>
    <KeyCaps keys={control.keys}/>
  </button>
}

// These repeat the pad for a pointer, so the keyboard and screen readers pass over them.
pub view Handles() {
  scene = game.rest.scene

  <g aria-hidden="true">
    for control in Control.all {
      if control.is_open(scene) and control.arrow(game.rest) is some(arrow) {
        <g
          class="handle handle-{control.name} part-{control.part.name}"
          class.hinted={scout.hint == control.move(scene.animal.pose)}
          transform="translate({arrow.at.svg()})"
          role="presentation"
          // Two quick presses would otherwise zoom the picture.
          on.pointerdown={event.stop_propagation()}
          on.click={game.press(control)}
          on.pointermove={game.consider(control)}
          on.pointerleave={game.consider(none)}
        >
          <circle class="target" r=".62"/>
          <Token degrees={arrow.degrees}/>
        </g>
      }
    }
  </g>
}

view Token(degrees: F64?) {
  <g class="token">
    <circle r=".35"/>
    if degrees is some(angle) {
      <path transform="rotate({angle.to_fixed(0)})" d="M-.17 0H.17M.03-.14L.17 0L.03.14"/>
    } else {
      <path d="M-.13 0H.13"/>
    }
  </g>
}
