// A close-up of the balance point and the nearer edge, since a hair can decide a tip.
import ./marks { BalancePoint }
import ../drawing/point { Point }
import ../game
import ../margin { Margin, margin_of }
import ../projector
import ../words { describe_margin }

const magnification = 1.7

pub view Gauge() {
  margin = margin_of(projector.shot.scene)

  <section class="gauge" class.over={(margin?.inside else 0) < 0} aria-label="Balance">
    <svg viewBox="-3.2 -1.05 6.4 1.5" aria-hidden="true">
      if margin is some(found) { <CloseUp margin={found}/> }
    </svg>
    <p id="margin">"Balance: " <strong>{describe_margin(margin)}</strong></p>
    <p id="forecast">
      if game.forecast is some(next) { "Next: {describe_margin(margin_of(next))}" }
    </p>
  </section>
}

view CloseUp(margin: Margin) {
  outward = F64(margin.side.sign)
  x = (-outward * margin.squares() * magnification).clamp(-2.85, 2.85)

  <g transform="scale({margin.side.sign} 1)">
    <path class="safe" d="M0-2H-4V0H0Z"/>
    <path class="ledge" d="M-4 0H0L-.1.25L-.03.6H-4Z"/>
  </g>
  <path class="needle" d="M{x} 0l-.14-.45h.28Z"/>
  <BalancePoint class="close-up" at={Point(x, -0.62)}/>
}
