import ./edge { Small, edge_of, furthest_at }

fn smoothed(sizes: [(Int, Int)], limit: Int = 1000) -> List<(Int, Int)> {
  var edge = edge_of(sizes)
  smooth(edit edge, 5, List.filled(edge.list().size, limit))
  edge.list().map(step => (step.right - step.left, step.reach))
}

test "narrow and shallow steps go, and large ones stay" {
  expect smoothed([(4, 0), (20, 30), (20, 26)]) == [(44, 30)]
  expect smoothed([(5, 0), (20, 30), (20, 25)]) == [(5, 0), (20, 30), (20, 25)]
}

test "a step stays if there's no room to push it out" {
  expect smoothed([(4, 0), (20, 30)], limit: 29) == [(4, 0), (20, 30)]
}

test "a slope of narrow steps keeps its shape, whichever way it runs" {
  slope = List.filled_by(6, at => (2, 10 * at))
  expect smoothed(slope) == [(6, 20), (6, 50)]
  expect smoothed(slope.reversed()) == [(6, 50), (6, 20)]
}

test "a slope of shallow steps is leveled, however high it climbs" {
  expect smoothed(List.filled_by(6, at => (20, 4 * at))) == [(120, 20)]
}

test "smoothing only pushes steps out, as far as their limit, and leaves none that could go" (
  drawn: List<(Small, Small)>,
  limit: Small,
  min_step: Small,
) {
  before = edge_of(drawn.map(((width, reach)) => (Int(width), Int(reach))))
  var after = copy before
  smooth(edit after, min_step, List.filled(after.list().size, Int(limit)))
  for x in 0..drawn.sum(((width, _)) => width) {
    was = try furthest_at(before.list(), x)
    expect was <= try furthest_at(after.list(), x) <= max(was, limit)
  }

  for at in 1..after.list().size {
    (a, b) = (after.list()[at - 1], after.list()[at])
    (inner, outer) = if a.reach < b.reach { (a, b) } else { (b, a) }
    expect inner.reach < outer.reach
    expect outer.reach > limit
      or min(outer.reach - inner.reach, inner.right - inner.left) >= min_step
  }
}
