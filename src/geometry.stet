// Points and rectangles, in whole units of the caller's choice. As on a screen, y grows downward.

pub data Point { x: Int, y: Int }

pub data Rect { left: Int, top: Int, right: Int, bottom: Int }

// The corners run clockwise, and the last is joined to the first. The sides are horizontal and
// vertical in turn, each is at least one unit long, and none touches any but its two neighbors.
pub data Polygon { corners: List<Point> }

// The smallest rectangle around both.
pub fn Rect.enclosing(self, other: Rect) -> Rect {
  Rect {
    left: min(@left, other.left),
    top: min(@top, other.top),
    right: max(@right, other.right),
    bottom: max(@bottom, other.bottom),
  }
}

pub spec fn Rect.has(self, left: Int, top: Int, right: Int, bottom: Int) -> Bool {
  @left <= left and @top <= top and right <= @right and bottom <= @bottom
}

// How many times a polygon goes clockwise around the unit square whose top left corner is at x and
// y. That's how many of its level sides pass above the square rightward, less those that do
// leftward.
pub spec fn Polygon.winding(self, x: Int, y: Int) -> Int {
  opaque
  if @corners.is_empty() { return 0 }
  crossings(@corners, x, y) + crossing(@corners[@corners.size - 1], @corners[0], x, y)
}

pub spec fn crossings(path: [Point], x: Int, y: Int) -> Int {
  opaque

  decreases path.size

  if path.size < 2 { return 0 }
  crossings(path[..path.size - 1], x, y) + crossing(path[path.size - 2], path[path.size - 1], x, y)
}

pub spec fn crossing(from: Point, to: Point, x: Int, y: Int) -> Int {
  if from.y != to.y or from.y > y { return 0 }
  if from.x <= x < to.x { 1 } else if to.x <= x < from.x { -1 } else { 0 }
}

// Whether a unit square is inside any of these polygons.
pub spec fn covers(polygons: [Polygon], x: Int, y: Int) -> Bool {
  opaque
  any polygon in polygons { polygon.winding(x, y) != 0 }
}

// Whether a polygon runs clockwise, turns a right angle at each corner, and never touches itself.
pub spec fn Polygon.is_roundable(self) -> Bool {
  opaque
  count = @corners.size
  count >= 4
    and count % 2 == 0
    and (every x: Int, y: Int { @winding(x, y) >= 0 })
    and (every i in 0..count { @is_straight(i) })
    and every j in 0..count {
      every i in 0..j - 1 {
        i == 0 and j == count - 1 or not do_touch(@side(i), @side(j))
      }
    }
}

// Whether a side has some length, and is level or upright in its turn.
pub spec fn Polygon.is_straight(self, at: Int) -> Bool {
  require 0 <= at < @corners.size

  side = @side(at)
  (side.top == side.bottom) == (at % 2 == 0) and (side.left == side.right) == (at % 2 == 1)
}

// The side that starts at a corner.
pub spec fn Polygon.side(self, at: Int) -> Rect {
  require 0 <= at < @corners.size

  segment(@corners[at], @corners[if at + 1 == @corners.size { 0 } else { at + 1 }])
}

pub spec fn segment(a: Point, b: Point) -> Rect {
  Rect { left: min(a.x, b.x), top: min(a.y, b.y), right: max(a.x, b.x), bottom: max(a.y, b.y) }
}

pub spec fn do_touch(a: Rect, b: Rect) -> Bool {
  a.left <= b.right and b.left <= a.right and a.top <= b.bottom and b.top <= a.bottom
}
