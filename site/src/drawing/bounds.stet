import ./point { Point }
import ../rules/grid { Cell }

// The part of a gully that a picture shows: the map, a strip of each wall, and some sky.
pub data Bounds { left: F64, top: F64, width: F64, height: F64 }

// `headroom` is how many more rows of sky to show.
pub fn Bounds.new(columns: Int, rows: Int, headroom: Int = 0) -> Bounds {
  top = -0.6 - F64(headroom)
  Bounds { left: -0.4, top, width: F64(columns) + 0.8, height: F64(rows) - top }
}

pub fn Bounds.view_box(self) -> Text { "{@left} {@top} {@width} {@height}" }

// A share is how far across and down the picture a point is, from 0 to 1.
pub fn Bounds.share_of(self, point: Point) -> Point {
  Point((point.x - @left) / @width, (point.y - @top) / @height)
}

// A pointer that's dragged may be far outside the picture.
pub fn Bounds.cell_at(self, share: Point) -> Cell {
  (x, y) = (@left + share.x * @width, @top + share.y * @height)
  Cell(x.floor().to_int_clamped(-999, 999), y.floor().to_int_clamped(-999, 999))
}
