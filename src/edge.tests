import random

pub type Small = Int where 0 <= it <= 12

pub fn furthest_at(steps: [Step], x: Int) -> Int? {
  steps.filter(step => step.left <= x < step.right).map(step => step.reach).max()
}

test "an edge is the furthest of the steps that it has covered" (
  drawn: List<(Small, Small, Small)>,
) {
  steps = drawn.map(((left, right, reach)) => Step { left, right, reach: reach % 4 - 2 })
  var edge = Edge()
  for step in steps { edge.cover(step) }
  for x in -1..14 { expect furthest_at(edge.list(), x) == furthest_at(steps, x) }

  expect edge.list().all(step => step.left < step.right)
  for at in 1..edge.list().size {
    (a, b) = (edge.list()[at - 1], edge.list()[at])
    expect a.right < b.left or a.right == b.left and a.reach != b.reach
  }
}

test "a long edge can be covered and searched anywhere, in any order" (seed: u32) {
  var rng = random.new(seed), edge = Edge(), steps = List<Step>()
  for _ in 0..8 * few_steps {
    left = rng.below(8 * few_steps)
    steps.push(Step { left, right: left + rng.between(1, 3), reach: rng.below(9) })
    edge.cover(steps[steps.size - 1])
  }

  found = edge.list()
  for x in 0..8 * few_steps {
    expect furthest_at(found, x) == furthest_at(steps, x)
    expect edge.over(x, x + 5) == found.filter(step => step.left < x + 5 and x < step.right)
  }
}

test "a wide step can cover several blocks, and joins the steps that are level with it" (
  a: u16,
  b: u16,
) {
  count = 10 * few_steps
  var edge = edge_of(List.filled_by(count, at => (1, at % 3)))
  (left, right, reach) = (min(a % count, b % count), max(a % count, b % count), each(0..4))
  edge.cover(Step { left, right, reach })

  covered = List.filled_by(count, x => if left <= x < right { max(x % 3, reach) } else { x % 3 })
  runs = covered.chunks_by(level => level).map(run => (run.size, run[0]))
  expect edge.list().map(step => (step.right - step.left, step.reach)) == runs
  expect edge.over(0, count) == edge.list()
}

test "pasting changes just the columns that it's given" (
  own: List<(Small, Small, Small)>,
  other: List<(Small, Small, Small)>,
  left: Small,
  width: Small,
) {
  var edge = Edge(), source = Edge()
  for (a, b, reach) in own { edge.cover(Step { left: a, right: b, reach: reach % 3 }) }
  for (a, b, reach) in other { source.cover(Step { left: a, right: b, reach: reach % 3 }) }
  before = edge.list()
  edge.paste(source, left, left + width + 1)
  for x in -1..14 {
    expect furthest_at(edge.list(), x)
      == furthest_at(if left <= x <= left + width { source.list() } else { before }, x)
  }
}

test "a long edge can be erased a little at a time, from either end" {
  count = 10 * few_steps
  var edge = edge_of(List.filled_by(count, at => (1, at % 3)))
  is_rightward = each(true, false)
  for done in 0..count {
    expect edge.list().size == count - done and edge.over(0, count) == edge.list()
    x = if is_rightward { done } else { count - 1 - done }
    edge.paste(Edge(), x, x + 1)
  }
}

// Makes an edge from the widths and reaches of steps that touch.
pub fn edge_of(sizes: [(Int, Int)]) -> Edge {
  var edge = Edge(), left = 0
  for (width, reach) in sizes {
    edge.cover(Step { left, right: left + width, reach })
    left += width
  }

  edge
}
