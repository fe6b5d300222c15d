import random

type Small = Int where 0 <= it <= 12

fn reach_at(steps: [Step], x: Int) -> Int? {
  steps.filter(step => step.left <= x < step.right).map(step => step.reach).max()
}

test "an edge is the furthest of the steps that it has covered" (
  drawn: List<(Small, Small, Small)>,
) {
  steps = drawn.map(((left, right, reach)) => Step { left, right, reach: reach % 4 - 2 })
  var edge = Edge()
  for step in steps { edge.cover(step) }
  for x in -1..14 { expect reach_at(edge.list(), x) == reach_at(steps, x) }

  expect edge.list().all(step => step.left < step.right)
  for at in 1..edge.list().size {
    (a, b) = (edge.list()[at - 1], edge.list()[at])
    expect a.right < b.left or a.right == b.left and a.reach != b.reach
  }
}

test "a long edge can be covered and searched anywhere, in any order" (seed: u32) {
  var rng = random.new(seed), edge = Edge(), steps = List<Step>()
  for _ in 0..8 * few_steps {
    left = rng.below(8 * few_steps)
    steps.push(Step { left, right: left + rng.between(1, 3), reach: rng.below(9) })
    edge.cover(steps[steps.size - 1])
  }

  found = edge.list()
  for x in 0..8 * few_steps {
    expect reach_at(found, x) == reach_at(steps, x)
    expect edge.over(x, x + 5) == found.filter(step => step.left < x + 5 and x < step.right)
  }
}

test "a wide step can cover several blocks, and joins the steps that are level with it" (
  a: u16,
  b: u16,
) {
  count = 10 * few_steps
  var edge = edge_of(List.filled_by(count, at => (1, at % 3)))
  (left, right, reach) = (min(a % count, b % count), max(a % count, b % count), each(0..4))
  edge.cover(Step { left, right, reach })

  covered = List.filled_by(count, x => if left <= x < right { max(x % 3, reach) } else { x % 3 })
  runs = covered.chunks_by(level => level).map(run => (run.size, run[0]))
  expect edge.list().map(step => (step.right - step.left, step.reach)) == runs
  expect edge.over(0, count) == edge.list()
}

test "pasting changes just the columns that it's given" (
  own: List<(Small, Small, Small)>,
  other: List<(Small, Small, Small)>,
  left: Small,
  width: Small,
) {
  var edge = Edge(), source = Edge()
  for (a, b, reach) in own { edge.cover(Step { left: a, right: b, reach: reach % 3 }) }
  for (a, b, reach) in other { source.cover(Step { left: a, right: b, reach: reach % 3 }) }
  before = edge.list()
  edge.paste(source, left, left + width + 1)
  for x in -1..14 {
    expect reach_at(edge.list(), x)
      == reach_at(if left <= x <= left + width { source.list() } else { before }, x)
  }
}

test "a long edge can be erased a little at a time, from either end" {
  count = 10 * few_steps
  var edge = edge_of(List.filled_by(count, at => (1, at % 3)))
  is_rightward = each(true, false)
  for done in 0..count {
    expect edge.list().size == count - done and edge.over(0, count) == edge.list()
    x = if is_rightward { done } else { count - 1 - done }
    edge.paste(Edge(), x, x + 1)
  }
}

// Makes an edge from the widths and reaches of steps that touch.
fn edge_of(sizes: [(Int, Int)]) -> Edge {
  var edge = Edge(), left = 0
  for (width, reach) in sizes {
    edge.cover(Step { left, right: left + width, reach })
    left += width
  }

  edge
}

fn smoothed(sizes: [(Int, Int)], limit: Int = 1000) -> List<(Int, Int)> {
  var edge = edge_of(sizes)
  edge.smooth(5, List.filled(edge.list().size, limit))
  edge.list().map(step => (step.right - step.left, step.reach))
}

test "narrow and shallow steps go, and large ones stay" {
  expect smoothed([(4, 0), (20, 30), (20, 26)]) == [(44, 30)]
  expect smoothed([(5, 0), (20, 30), (20, 25)]) == [(5, 0), (20, 30), (20, 25)]
}

test "a step stays if there's no room to push it out" {
  expect smoothed([(4, 0), (20, 30)], limit: 29) == [(4, 0), (20, 30)]
}

test "a slope of narrow steps keeps its shape, whichever way it runs" {
  slope = List.filled_by(6, at => (2, 10 * at))
  expect smoothed(slope) == [(6, 20), (6, 50)]
  expect smoothed(slope.reversed()) == [(6, 50), (6, 20)]
}

test "a slope of shallow steps is leveled, however high it climbs" {
  expect smoothed(List.filled_by(6, at => (20, 4 * at))) == [(120, 20)]
}

test "smoothing only pushes steps out, as far as their limit, and leaves none that could go" (
  drawn: List<(Small, Small)>,
  limit: Small,
  min_step: Small,
) {
  before = edge_of(drawn.map(((width, reach)) => (Int(width), Int(reach))))
  var after = copy before
  after.smooth(min_step, List.filled(after.list().size, Int(limit)))
  for x in 0..drawn.sum(((width, _)) => width) {
    was = try reach_at(before.list(), x)
    expect was <= try reach_at(after.list(), x) <= max(was, limit)
  }

  for at in 1..after.list().size {
    (a, b) = (after.list()[at - 1], after.list()[at])
    (inner, outer) = if a.reach < b.reach { (a, b) } else { (b, a) }
    expect inner.reach < outer.reach
    expect outer.reach > limit
      or min(outer.reach - inner.reach, inner.right - inner.left) >= min_step
  }
}

test "a dent is filled up to its right side, and the ends and slopes stay" {
  var edge = edge_of([(2, 0), (2, 3), (2, 2), (2, 1), (2, 2), (2, 4), (2, 1)])
  edge.smooth(5, List.filled(7, 9), :dents)
  expect edge.list() == edge_of([(2, 0), (2, 3), (8, 4), (2, 1)]).list()
}

test "filling some of the dents first doesn't change how an edge is smoothed" (
  drawn: List<(Small, Small, Bool)>,
  limit: Small,
  min_step: Small,
) {
  var plain = edge_of(drawn.map(((width, reach, _)) => (Int(width), Int(reach))))
  var filled = copy plain
  limits = List.filled_by(plain.list().size, at => if drawn[at].2 { Int(limit) } else { 0 })
  filled.smooth(min_step, limits, :dents)
  filled.smooth(min_step, List.filled(filled.list().size, Int(limit)))
  plain.smooth(min_step, List.filled(plain.list().size, Int(limit)))
  expect filled.list() == plain.list()
}
