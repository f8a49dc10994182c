// The score, the commentary and the buttons.
import icons { Icon }
import ./gauge { Gauge }
import ./pad { Pad }
import ../game
import ../records
import ../scout

pub view Panel() {
  <aside class="panel">
    <dl class="score">
      <div><dt>"Wriggles"</dt><dd id="wriggles">{game.wriggles}</dd></div>
      <div><dt>"Par"</dt><dd id="par">{game.gully.par()}</dd></div>
      <div>
        <dt>"Your best"</dt>
        <dd id="best">
          if records.fewest(game.gully) is some(best) { {best} } else { "–" }
        </dd>
      </div>
    </dl>
    <Gauge/>
    <Pad/>
    <div class="tools">
      <button
        class.primary={scout.is_stuck}
        disabled={not game.can_undo}
        on.click={game.take_back()}
      >
        <Icon name={icons.undo_2}/>"Undo"
      </button>
      <button disabled={game.wriggles == 0} on.click={game.restart()}>
        <Icon name={icons.rotate_ccw}/>"Restart"
      </button>
      <button disabled={game.has_arrived} on.click={scout.ask()}>
        <Icon name={icons.lightbulb}/>"Hint"
      </button>
    </div>
  </aside>
}
