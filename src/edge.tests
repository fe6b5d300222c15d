type Small = Int where 0 <= it <= 12

fn reach_at(steps: [Step], x: Int) -> Int? {
  steps.filter(step => step.left <= x < step.right).map(step => step.reach).max()
}

test "an edge is the furthest of the steps that it has covered" (
  drawn: List<(Small, Small, Small)>,
) {
  steps = drawn.map(((left, right, reach)) => Step { left, right, reach: reach % 4 - 2 })
  var edge = Edge()
  for step in steps { edge.cover(step) }
  for x in -1..14 { expect reach_at(edge.steps, x) == reach_at(steps, x) }

  expect edge.steps.all(step => step.left < step.right)
  for at in 1..edge.steps.size {
    (a, b) = (edge.steps[at - 1], edge.steps[at])
    expect a.right < b.left or a.right == b.left and a.reach != b.reach
  }
}
