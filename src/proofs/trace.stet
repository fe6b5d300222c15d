part of trace

spec fn are_columns(columns: [Rect]) -> Bool {
  (every i in 0..columns.size {
    columns[i].left < columns[i].right and columns[i].top < columns[i].bottom
  })
    and every j in 0..columns.size {
      every i in 0..j { columns[i].right <= columns[j].left }
    }
}

spec fn is_joined_to(a: Rect, b: Rect) -> Bool {
  a.right == b.left and a.top < b.bottom and b.top < a.bottom
}

spec fn is_one_piece(columns: [Rect]) -> Bool {
  columns.size > 0
    and are_columns(columns)
    and every i in 1..columns.size { is_joined_to(columns[i - 1], columns[i]) }
}

// Whether a unit square is in any of these columns.
spec fn fill(columns: [Rect], x: Int, y: Int) -> Bool {
  opaque
  any i in 0..columns.size { columns[i].has(x, y, x + 1, y + 1) }
}

// Whether the steps at i and j are the first of their edges that reach past x, and one of them
// hasn't begun before it.
spec fn is_cut_at(top: [Step], bottom: [Step], i: Int, j: Int, x: Int) -> Bool {
  is_first_past(top, i, x)
    and is_first_past(bottom, j, x)
    and (i == top.size or j == bottom.size or x <= max(top[i].left, bottom[j].left))
}

spec fn is_first_past(steps: [Step], at: Int, x: Int) -> Bool {
  0 <= at <= steps.size
    and (every i in 0..at { steps[i].right <= x })
    and (at == steps.size or x < steps[at].right)
}

// The edges have the same columns, so the rest of each starts at the same place.
proof fn steps_line_up(shape: Shape, i: Int, j: Int, done: Int) {
  spec top = shape.top.steps
  spec bottom = shape.bottom.steps

  require shape.is_solid(), is_cut_at(top, bottom, i, j, done), i < top.size

  claim j < bottom.size
    and max(done, top[i].left) == max(done, bottom[j].left)
    and -top[i].reach < bottom[j].reach

  x = max(done, top[i].left)
  prove reach_at(top, x) == some(top[i].reach)
  prove reach_at(bottom, max(done, bottom[j].left)) == some(bottom[j].reach)
}

spec fn y_of(column: Rect, side: Side) -> Int {
  if side is :top { column.top } else { column.bottom }
}

// Whether one side of some columns passes above a unit square.
spec fn is_above(columns: [Rect], side: Side, x: Int, y: Int) -> Bool {
  opaque
  any i in 0..columns.size {
    columns[i].left <= x < columns[i].right and y_of(columns[i], side) <= y
  }
}

// Whether a path runs rightward along one side of some columns.
spec fn follows(path: [Point], columns: [Rect], side: Side) -> Bool {
  columns.size > 0
    and path.size >= 2
    and path[0] == Point { x: columns[0].left, y: y_of(columns[0], side) }
    and path[path.size - 1]
      == Point { x: columns[columns.size - 1].right, y: y_of(columns[columns.size - 1], side) }
    and path[path.size - 2].y == path[path.size - 1].y
    and path[path.size - 2].x < path[path.size - 1].x
    and every x: Int, y: Int {
      crossings(path, x, y) == if is_above(columns, side, x, y) { 1 } else { 0 }
    }
}

spec fn extended(path: [Point], column: Rect, side: Side) -> [Point] {
  end = Point { x: column.right, y: y_of(column, side) }
  if path.size > 0 and path[path.size - 1].y == end.y {
    path[..path.size - 1] + [end]
  } else {
    path + [Point { x: column.left, y: end.y }] + [end]
  }
}

proof fn side_is_extended(
  before: [Point],
  after: [Point],
  columns: [Rect],
  column: Rect,
  side: Side,
) {
  require if columns.is_empty() {
    before.is_empty()
  } else {
    follows(before, columns, side) and columns[columns.size - 1].right == column.left
  }

  require column.left < column.right, every other in columns { other.right <= column.left }
  require after == extended(before, column, side)
  claim follows(after, columns + [column], side)
}

// Going back along a path undoes its crossings.
proof fn there_and_back(out: [Point], path: [Point], x: Int, y: Int) {
  require out.size > 0, path.size > 0
  decreases path.size
  claim crossings(out + path.reversed(), x, y)
    == crossings(out, x, y)
      + crossing(out[out.size - 1], path[path.size - 1], x, y)
      - crossings(path, x, y)

  rest = path[..path.size - 1]
  last = path[path.size - 1]
  if rest.size > 0 { there_and_back(out + [last], rest, x, y) }
}

proof fn sides_enclose_columns(
  columns: [Rect],
  upper: [Point],
  lower: [Point],
  polygon: Polygon,
  x: Int,
  y: Int,
) {
  require are_columns(columns), follows(upper, columns, :top), follows(lower, columns, :bottom)
  require polygon.corners == upper + lower.reversed()
  require Int.min_value() <= x <= Int.max_value(), Int.min_value() <= y <= Int.max_value()
  claim polygon.winding(x, y) == if fill(columns, x, y) { 1 } else { 0 }

  there_and_back(upper, lower, x, y)
  prove polygon.corners[0] == upper[0] and polygon.corners[polygon.corners.size - 1] == lower[0]
}
