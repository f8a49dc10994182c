// What's drawn over the picture to explain the balance.
import ../drawing/figure { Figure }
import ../drawing/point { Point }
import ../rules/balance { outermost_edge, passed_edge }
import ../rules/grid { Cell }
import ../rules/scene { Scene }
import ../rules/wriggle { Rest }

pub view BalancePoint(at: Point, ...g) {
  <g transform="translate({at.svg()})" ...>
    <circle class="halo" r=".31"/>
    <circle class="disc" r=".24"/>
    <path class="quarters" d="M0-.24A.24.24 0 0 1 .24 0H-.24A.24.24 0 0 0 0 .24Z"/>
  </g>
}

// The supports, the span between the outermost two, and a plumb line from the balance point.
pub view Footing(scene: Scene, center: Point) {
  left = Point.at(outermost_edge(scene, :left)?.corner else return)
  right = Point.at(outermost_edge(scene, :right)?.corner else return)
  base = max(max(left.y, right.y), center.y) + 0.55

  <g class="footing" class.over={passed_edge(scene) is not none}>
    for support in scene.supports() key (support.x, support.y) {
      <path class="support" d="M{support.x} {support.y}h1"/>
    }
    <Line
      class="span"
      path="M{left.svg()}V{base.to_fixed(2)}H{right.x.to_fixed(0)}V{right.y.to_fixed(0)}"
    />
    <Line class="plumb" path="M{center.svg()}V{(base - 0.3).to_fixed(2)}"/>
    <path class="bob" d="M{center.x} {base}l-.16-.36h.32Z"/>
  </g>
}

// It has a pale border, so it shows against rock, sky and shell alike.
view Line(path: Str, ...path) {
  <path class="border" d={path}/>
  <path d={path} .../>
}

// A rock square or a boulder that stops it from tipping further. The picture may show only a strip
// of the wall at each side of the gully, so a cross there is drawn small, in that strip.
pub view Obstacle(cell: Cell, gully_width: Int) {
  inward = if cell.x < 0 { 0.3 } else if cell.x >= gully_width { -0.3 } else { 0.0 }

  <g class="obstacle" transform="translate({cell.x} {cell.y})">
    // The box still shows if an arrow lies on the cross.
    <Line class="box" path="M.05 .05h.9v.9h-.9Z"/>
    <g transform="translate({0.5 + inward} .5) scale({1.0 - 1.5 * inward.abs()})">
      <Line class="cross" path="M-.2-.2l.4 .4m0-.4l-.4 .4"/>
    </g>
  </g>
}

// Where a wriggle would put the squares that move, and the balance point, before any tumble.
pub view Forecast(now: Rest, next: Scene) {
  figure = Figure(next.animal)
  center = figure.locate(figure.center)

  <g class="forecast" class.over={passed_edge(next) is not none}>
    for i, square in next.animal.squares key i {
      if now.lean is not none or now.scene.animal.squares.all(other => other.cell != square.cell) {
        <rect x={square.cell.x} y={square.cell.y} width="1" height="1" rx=".2"/>
      }
    }
    <Line class="plumb" path="M{center.svg()}v2"/>
    <circle transform="translate({center.svg()})" r=".15"/>
  </g>
}

// The squares that the rules see, each with its weight.
pub view Squares(figure: Figure) {
  <g class="squares">
    for i, (own, weight) in figure.squares key i {
      <g class.heavy={weight > 1} transform="translate({figure.locate(own).svg()})">
        <rect x="-.5" y="-.5" width="1" height="1" transform="rotate({figure.degrees})"/>
        <text transform="scale(.04)">{weight}</text>
      </g>
    }
  </g>
}
