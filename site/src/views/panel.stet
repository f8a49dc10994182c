// The score, the commentary and the buttons.
import icons { Icon }
import ./gauge { Gauge }
import ./pad { Pad }
import ../game

pub view Panel() {
  <aside class="panel">
    <dl class="score">
      <div><dt>"Wriggles"</dt><dd id="wriggles">{game.wriggles}</dd></div>
      <div><dt>"Fewest possible"</dt><dd id="par">{game.gully.par()}</dd></div>
    </dl>
    <Gauge/>
    <Pad/>
    <div class="tools">
      <button disabled={not game.can_undo} on.click={game.take_back()}>
        <Icon name={icons.undo_2}/>"Undo"
      </button>
      <button disabled={game.wriggles == 0} on.click={game.restart()}>
        <Icon name={icons.rotate_ccw}/>"Restart"
      </button>
    </div>
    <p class="commentary" role="status">{commentary()}</p>
  </aside>
}

fn commentary() -> Text {
  if game.is_home { return "On its feet, and lunch is served." }
  game.excuse else game.gully.advice
}
