// Points and rectangles, in whole units of the caller's choice. As on a screen, y grows downward.

pub data Point { x: Int, y: Int }

pub data Rect { left: Int, top: Int, right: Int, bottom: Int }

// The corners run clockwise, and the last is joined to the first. The sides are horizontal and
// vertical in turn, each is at least one unit long, and none touches any but its two neighbors.
pub data Polygon { corners: List<Point> }

// The smallest rectangle around both.
pub fn Rect.enclosing(self, other: Rect) -> Rect {
  Rect {
    left: min(@left, other.left),
    top: min(@top, other.top),
    right: max(@right, other.right),
    bottom: max(@bottom, other.bottom),
  }
}

pub spec fn Rect.has(self, left: Int, top: Int, right: Int, bottom: Int) -> Bool {
  @left <= left and @top <= top and right <= @right and bottom <= @bottom
}
