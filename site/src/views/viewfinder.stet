// The frame round the picture, which zooms it.
import extra/zoomable { Zoom, Zoomable }
import ../drawing/bounds { Bounds }
import ../drawing/point { Point }

var zoom = Zoom()

pub live scale = @zoom.scale

// Brings a point of the picture as near to the middle as the picture's edges allow.
pub fn look_at(share: Point) {
  edge = 0.5 / @zoom.scale
  (x, y) = (share.x.clamp(edge, 1.0 - edge), share.y.clamp(edge, 1.0 - edge))
  @zoom = Zoom(scale: @zoom.scale, x: x, y: y)
}

pub view Viewfinder(bounds: Bounds, children: view()) {
  <Zoomable
    class="viewfinder"
    label="Zoom"
    fills={true}
    zoom={edit @zoom}
    style.--shape={bounds.width / bounds.height}
  >
    children()
  </Zoomable>
}
