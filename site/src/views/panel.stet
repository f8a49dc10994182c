// The score, the commentary and the buttons.
import icons { Icon }
import ./gauge { Gauge }
import ./landscape { Ferns }
import ./marks { BalancePoint }
import ./pad { Pad }
import ../billing
import ../drawing/point { Point }
import ../game
import ../rules/grid { Cell }
import ../scout
import ../settings

pub view Panel() {
  <Sidebar>
    <dl class="score">
      <div><dt>"Wriggles"</dt><dd id="wriggles">{game.wriggles}</dd></div>
      <div><dt>"Par"</dt><dd id="par">{billing.now.par.map(par => "{par}") else "–"}</dd></div>
      <div>
        <dt>"Your best"</dt>
        <dd id="best">
          if billing.now.best is some(best) { {best} } else { "–" }
        </dd>
      </div>
    </dl>
    <Gauge/>
    <Pad/>
    <div class="tools">
      <button
        class.primary={scout.is_stuck}
        disabled={not game.can_undo}
        on.click={game.take_back()}
      >
        <Icon name={icons.undo_2}/>"Undo"
      </button>
      <button disabled={game.wriggles == 0} on.click={game.restart()}>
        <Icon name={icons.rotate_ccw}/>"Restart"
      </button>
      <button disabled={game.has_arrived} on.click={scout.ask()}>
        <Icon name={icons.lightbulb}/>"Hint"
      </button>
    </div>
    <label>
      <input
        type="checkbox"
        role="switch"
        checked={settings.shows_squares}
        on.change={settings.show_squares(checked)}
      />
      "Show its squares and weights"
    </label>
    <Legend/>
  </Sidebar>
}

pub view Sidebar(children: view()) {
  <aside class="panel">children()</aside>
}

view Legend() {
  <ul class="legend">
    <li>
      <svg viewBox="-.4 -.4 .8 .8" aria-hidden="true"><BalancePoint at={Point {}}/></svg>
      "Its balance point"
    </li>
    <li>
      <svg viewBox="0 0 8 8" aria-hidden="true"><path class="bracket" d="M1 2v4h6V2"/></svg>
      "Its support. Past either end, it tips."
    </li>
    <li>
      <svg viewBox="-.8 -1.5 2.6 2.6" aria-hidden="true"><Ferns cell={Cell(0, 0)}/></svg>
      "Stand it beside these."
    </li>
  </ul>
}
