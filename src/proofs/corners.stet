// A polygon's top and bottom are staircases that run rightward and never meet, so its corners can
// be rounded.
part of trace

// Whether a point is on one side of some columns.
spec fn is_on(columns: [Rect], side: Side, x: Int, y: Int) -> Bool {
  opaque
  any i in 0..columns.size {
    columns[i].left <= x <= columns[i].right and y_of(columns[i], side) == y
  }
}

// Whether a path goes level to the right from an even corner, or else straight up or down.
spec fn is_stair(path: [Point], at: Int) -> Bool {
  0 <= at < path.size - 1
    and if at % 2 == 0 {
      path[at].y == path[at + 1].y and path[at].x < path[at + 1].x
    } else {
      path[at].x == path[at + 1].x and path[at].y != path[at + 1].y
    }
}

spec fn is_tread_on(path: [Point], columns: [Rect], side: Side, at: Int) -> Bool {
  0 <= at < path.size - 1
    and (at % 2 == 1
      or every x in path[at].x..path[at + 1].x + 1 { is_on(columns, side, x, path[at].y) })
}

spec fn is_staircase(path: [Point], columns: [Rect], side: Side) -> Bool {
  opaque

  claim if result { path.size >= 2 and path.size % 2 == 0 }

  path.size >= 2
    and path.size % 2 == 0
    and (every at in 0..path.size - 1 { is_stair(path, at) })
    and every at in 0..path.size - 1 { is_tread_on(path, columns, side, at) }
}

proof fn staircase_is_extended(
  before: [Point],
  after: [Point],
  columns: [Rect],
  column: Rect,
  side: Side,
) {
  require before.is_empty()
    or is_staircase(before, columns, side) and before[before.size - 1].x == column.left
  require column.left < column.right, after == extended(before, column, side)

  spec all = columns + [column]
  claim is_staircase(after, all, side)
}

proof fn stairs_go_right(path: [Point], columns: [Rect], side: Side, i: Int, j: Int) {
  require is_staircase(path, columns, side), 0 <= i <= j < path.size
  decreases j - i
  claim path[i].x <= path[j].x and (j < i + 2 or path[i].x < path[j].x)
  claim i == path.size - 1 or is_stair(path, i)
  claim j == 0 or is_stair(path, j - 1)

  if i < j { stairs_go_right(path, columns, side, i, j - 1) }
}

spec fn stair(path: [Point], at: Int) -> Rect {
  require 0 <= at < path.size - 1

  segment(path[at], path[at + 1])
}

proof fn stairs_keep_apart(path: [Point], columns: [Rect], side: Side, i: Int, j: Int) {
  require is_staircase(path, columns, side), 0 <= i, i + 2 <= j < path.size - 1
  claim not do_touch(stair(path, i), stair(path, j))

  stairs_go_right(path, columns, side, i + 1, j)
}

// Wherever a stair passes, the heights of both its ends are on the columns.
proof fn stair_is_on(path: [Point], columns: [Rect], side: Side, at: Int, x: Int) {
  require is_staircase(path, columns, side),
    0 <= at < path.size - 1,
    stair(path, at).left <= x <= stair(path, at).right
  claim is_on(columns, side, x, path[at].y) and is_on(columns, side, x, path[at + 1].y)
}

spec fn are_sides(columns: [Rect], upper: [Point], lower: [Point], polygon: Polygon) -> Bool {
  is_one_piece(columns)
    and is_staircase(upper, columns, :top)
    and is_staircase(lower, columns, :bottom)
    and upper[0].x == lower[0].x
    and upper[0].y < lower[0].y
    and upper[upper.size - 1].x == lower[lower.size - 1].x
    and upper[upper.size - 1].y < lower[lower.size - 1].y
    and polygon.corners == upper + lower.reversed()
}

proof fn staircases_keep_apart(columns: [Rect], upper: [Point], lower: [Point], i: Int, j: Int) {
  require is_one_piece(columns),
    is_staircase(upper, columns, :top),
    is_staircase(lower, columns, :bottom)
  require 0 <= i < upper.size - 1, 0 <= j < lower.size - 1

  spec (a, b) = (stair(upper, i), stair(lower, j))
  claim not do_touch(a, b)

  if do_touch(a, b) {
    x = max(a.left, b.left)
    stair_is_on(upper, columns, :top, i, x)
    stair_is_on(lower, columns, :bottom, j, x)
  }
}

// Only a staircase's first and last stairs reach its ends.
proof fn stair_is_between_ends(path: [Point], columns: [Rect], side: Side, at: Int) {
  require is_staircase(path, columns, side), 0 <= at < path.size - 1
  claim path[0].x < path[path.size - 1].x
  claim at == 0 or path[0].x < stair(path, at).left
  claim at == path.size - 2 or stair(path, at).right < path[path.size - 1].x

  stairs_go_right(path, columns, side, 0, at)
  stairs_go_right(path, columns, side, at + 1, path.size - 1)
}

proof fn sides_keep_apart(
  columns: [Rect],
  upper: [Point],
  lower: [Point],
  polygon: Polygon,
  i: Int,
  j: Int,
) {
  require are_sides(columns, upper, lower, polygon), 0 <= i, i + 2 <= j < polygon.corners.size
  require i > 0 or j < polygon.corners.size - 1
  claim not do_touch(polygon.side(i), polygon.side(j))

  count = upper.size + lower.size
  if j < upper.size - 1 {
    stairs_keep_apart(upper, columns, :top, i, j)
  } else if i < upper.size - 1 {
    stair_is_between_ends(upper, columns, :top, i)
    if upper.size <= j < count - 1 {
      staircases_keep_apart(columns, upper, lower, i, count - 2 - j)
    }
  } else if i == upper.size - 1 {
    stair_is_between_ends(lower, columns, :bottom, max(0, count - 2 - j))
  } else if j < count - 1 {
    stairs_keep_apart(lower, columns, :bottom, count - 2 - j, count - 2 - i)
  } else {
    stair_is_between_ends(lower, columns, :bottom, count - 2 - i)
  }
}

proof fn sides_can_be_rounded(columns: [Rect], upper: [Point], lower: [Point], polygon: Polygon) {
  require are_sides(columns, upper, lower, polygon),
    every x: Int, y: Int { polygon.winding(x, y) >= 0 }
  claim polygon.is_roundable()

  count = polygon.corners.size

  prove every j in 0..count {
    every i in 0..j - 1 {
      i == 0 and j == count - 1 or not do_touch(polygon.side(i), polygon.side(j))
    }
  } by {
    sides_keep_apart(columns, upper, lower, polygon, i, j)
  }
}
