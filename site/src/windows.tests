// The windows that the page's words and controls are tried in.
import test_tabs { BoundingBox }

pub const window_widths: List<Int> = [280, 400, 520, 640, 700, 850, 1000, 1280]
const window_heights: List<Int> = [240, 320, 400, 520, 640, 760, 1000]

// Each width with each height, unless both are under 400.
pub fn windows(widths: [Int] = window_widths) -> List<(Int, Int)> {
  window_heights
    .flat_map(height => widths.map(width => (width, height)))
    .filter(((width, height)) => max(width, height) >= 400)
}

expect windows().size == 54

// All of a window, less a margin on each side.
pub fn window_box(width: Int, height: Int, margin: Int = 0) -> BoundingBox {
  BoundingBox {
    x: F64(margin),
    y: F64(margin),
    width: F64(width - margin * 2),
    height: F64(height - margin * 2),
  }
}

pub fn is_inside(inner: BoundingBox, outer: BoundingBox) -> Bool {
  outer.x <= inner.x
    and outer.y <= inner.y
    and inner.x + inner.width <= outer.x + outer.width
    and inner.y + inner.height <= outer.y + outer.height
}
