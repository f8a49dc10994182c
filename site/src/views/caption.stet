// The words under the picture, which give way to the result when the animal arrives.
import icons { Icon }
import ./fronds { Fronds }
import ../billing
import ../game
import ../inspector
import ../mode
import ../scout
import ../words

pub view Caption(on.choose) {
  <div class="caption" class.arrived={game.has_arrived}>
    if game.has_arrived and billing.now.fronds_for(game.wriggles) is some(earned) {
      <Fronds earned={earned}/>
    }
    <p class="commentary" role="status">{commentary()}</p>
    if mode.shown == :trying {
      <button
        class.primary={game.has_arrived}
        autofocus={game.has_arrived}
        on.click={mode.edit_again()}
      >
        <Icon name={icons.pencil}/>"Edit"
      </button>
    } else if game.has_arrived {
      if game.next_gully is some(next) {
        <button class="primary" autofocus on.click={game.open(next)}>
          "Next gully" <Icon name={icons.arrow_right}/>
        </button>
      } else {
        <button class="primary" autofocus on.click={on.choose()}>
          if game.gully_index is none { "Choose a gully" } else { "All done!" }
        </button>
      }
    }
  </div>
}

pub view VerdictCaption() {
  <div
    class="caption"
    class.faulty={inspector.fault is not none}
    class.sound={inspector.solved is not none}
  >
    <p id="verdict" role="status">{verdict()}</p>
  </div>
}

fn verdict() -> Text {
  fault = inspector.fault else return words.describe_verdict(inspector.verdict)
  words.describe_problem(fault.problem)
}

fn commentary() -> Text {
  if game.has_arrived { return words.praise(game.wriggles, billing.now.par) }
  if game.excuse is some(excuse) { return excuse }
  if scout.is_stuck {
    return if game.wriggles == 0 { words.hopeless } else { words.stuck }
  }

  if scout.is_asked { return words.hint(scout.finding) }
  if game.lean is some(lean) { return words.describe_lean(lean) }
  words.describe_footing(game.missing_footing) else billing.now.advice
}
