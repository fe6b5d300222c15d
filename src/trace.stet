// Turns a shape into polygons.
import ./geometry { Point, Polygon, Rect }
import ./shape { Shape }

// Returns a polygon for each piece of a shape, from left to right. Pieces that only meet at a
// corner are kept apart, since that corner couldn't be rounded.
pub fn polygons(shape: Shape) -> List<Polygon> {
  columns = columns_of(shape)
  var pieces = List<Polygon>(), start = 0
  for end in 1..=columns.size {
    if end == columns.size or not are_joined(columns[end - 1], columns[end]) {
      pieces.push(polygon_around(columns[start..end]))
      start = end
    }
  }

  pieces
}

// Cuts a shape wherever either of its edges steps.
fn columns_of(shape: Shape) -> List<Rect> {
  var columns = List<Rect>(), i = 0, j = 0
  while i < shape.top.steps.size {
    top = shape.top.steps[i]
    bottom = shape.bottom.steps[j]
    left = max(top.left, bottom.left)
    right = min(top.right, bottom.right)
    columns.push(Rect { left, top: -top.reach, right, bottom: bottom.reach })
    if top.right == right { i += 1 }
    if bottom.right == right { j += 1 }
  }

  columns
}

fn are_joined(a: Rect, b: Rect) -> Bool {
  a.right == b.left and a.top < b.bottom and b.top < a.bottom
}

fn polygon_around(columns: [Rect]) -> Polygon {
  var upper = List<Point>(), lower = List<Point>()
  for column in columns {
    extend_side(edit upper, column, column.top)
    extend_side(edit lower, column, column.bottom)
  }

  lower.reverse()
  Polygon { corners: upper + lower }
}

fn extend_side(edit corners: List<Point>, column: Rect, y: Int) {
  if edit corners.last() is some(last) and last.y == y {
    last.x = column.right
  } else {
    corners.push(Point { x: column.left, y })
    corners.push(Point { x: column.right, y })
  }
}
