// Bursts that play once when they appear, and then stay unseen.
import ../drawing/point { Point }

pub view Dust(at: Point) {
  <g class="dust" transform="translate({at.svg()})">
    for degrees in [-80, -50, 10, 55, 82] {
      <g transform="rotate({degrees})"><circle r=".22"/></g>
    }
  </g>
}

pub view FlyingLeaves(at: Point) {
  <g class="leaves" transform="translate({at.svg()})">
    for leaf in -7..=7 {
      <g transform="rotate({leaf * 10}) scale({0.7 + 0.25 * F64(leaf.floor_mod(3))})">
        <path d="M0-.28Q.26 0 0 .28Q-.26 0 0-.28Z"/>
      </g>
    }
  </g>
}
