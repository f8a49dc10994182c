import ./dinosaur { Dinosaur }
import ./landscape { Boulder, Ferns }
import ./shield
import ../drawing/crags { Crags }
import ../drawing/figure { Figure }
import ../drawing/point { Point }
import ../rules/layout { Layout }

// A grid of cards, each in its own <li>.
pub view Cards(children: view(), ...ol) {<ol ...>children()</ol>}

// A button with a small picture of a gully. A click that comes from a key has a count of 0.
pub view Card(layout: Layout, children: view(), ...button) {
  <button class="plain" on.click={if event.click_count > 0 { shield.cover(event) }} ...>
    <Thumbnail layout={layout}/>children()
  </button>
}

view Thumbnail(layout: Layout) {
  ground = layout.ground()

  <svg class="thumbnail" viewBox="-1 -1 {ground.width + 2} {ground.height + 1}" aria-hidden="true">
    <path class="land" d={Crags(ground).mass}/>
    <Ferns cell={layout.ferns}/>
    for i, boulder in ground.boulders key i { <Boulder middle={Point.middle_of(boulder)}/> }
    <Dinosaur figure={Figure(layout.animal())} mood={:startled}/>
  </svg>
}
