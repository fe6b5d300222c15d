// Turns a shape into polygons.
import ./edge { Step, reach_at }
import ./geometry { Point, Polygon, Rect, covers, crossing, crossings, do_touch, segment }
import ./shape { Shape, Side }

part proofs/corners, proofs/trace

// Returns a polygon for each piece of a shape, from left to right. Pieces that only meet at a
// corner are kept apart, since that corner couldn't be rounded.
pub fn polygons(shape: Shape) -> List<Polygon> {
  proved require shape.is_solid()
  claim every x: Int, y: Int { covers(result, x, y) == shape.has(x, y) }
  claim every polygon in result { polygon.is_roundable() }

  columns = columns_of(shape)
  var pieces = List<Polygon>(), start = 0
  for end in 1..columns.size + 1 {
    invariant 0 <= start < end and (end <= columns.size or start == columns.size)

    invariant every x: Int, y: Int { covers(pieces, x, y) == fill(columns[..start], x, y) }

    if end == columns.size or not are_joined(columns[end - 1], columns[end]) {
      polygon = polygon_around(columns[start..end])
      pieces.push(polygon)
      start = end
    }
  }

  pieces
}

// Cuts a shape wherever either of its edges steps.
fn columns_of(shape: Shape) -> List<Rect> {
  proved require shape.is_solid()
  claim are_columns(result) and every x: Int, y: Int { fill(result, x, y) == shape.has(x, y) }

  (tops, bottoms) = (shape.top.list(), shape.bottom.list())
  var columns = List<Rect>(), i = 0, j = 0
  spec var done = Int.min_value()
  while i < tops.size {
    decreases tops.size - i + bottoms.size - j
    invariant are_columns(columns) and every column in columns { column.right <= done }
    invariant every x: Int, y: Int { fill(columns, x, y) == (x < done and shape.has(x, y)) }

    proof steps_line_up(shape, i, j, done)
    top = tops[i]
    bottom = bottoms[j]
    left = max(top.left, bottom.left)
    right = min(top.right, bottom.right)
    column = Rect { left, top: -top.reach, right, bottom: bottom.reach }
    columns.push(column)
    spec done = right
    if top.right == right { i += 1 }
    if bottom.right == right { j += 1 }
  }

  columns
}

fn are_joined(a: Rect, b: Rect) -> Bool {
  a.right == b.left and a.top < b.bottom and b.top < a.bottom
}

fn polygon_around(columns: [Rect]) -> Polygon {
  proved require is_one_piece(columns)
  claim result.is_roundable()
  claim every x: Int, y: Int {
    result.winding(x, y) == if fill(columns, x, y) { 1 } else { 0 }
  }

  upper = corners_along(columns, :top)
  var lower = corners_along(columns, :bottom)
  spec (top, bottom) = (upper, lower)
  lower.reverse()
  polygon = Polygon { corners: upper + lower }
  prove every x: Int, y: Int {
    polygon.winding(x, y) == if fill(columns, x, y) { 1 } else { 0 }
  } by {
    sides_enclose_columns(columns, top, bottom, polygon, x, y)
  }

  proof sides_can_be_rounded(columns, top, bottom, polygon)

  polygon
}

// Returns the corners along the top or the bottom of some columns, from left to right.
fn corners_along(columns: [Rect], side: Side) -> List<Point> {
  proved require is_one_piece(columns)
  claim follows(result, columns, side) and is_staircase(result, columns, side)

  var corners = List<Point>()
  for done, column in columns {
    invariant if done == 0 {
      corners.is_empty()
    } else {
      follows(corners, columns[..done], side) and is_staircase(corners, columns[..done], side)
    }

    y = if side is :top { column.top } else { column.bottom }
    spec before = corners
    if edit corners.last() is some(last) and last.y == y {
      last.x = column.right
    } else {
      corners.push(Point { x: column.left, y })
      corners.push(Point { x: column.right, y })
    }

    proof side_is_extended(before, corners, columns[..done], column, side)
    proof staircase_is_extended(before, corners, columns[..done], column, side)
  }

  corners
}
