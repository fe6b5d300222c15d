import random { Rng }

fn random_edge(edit rng: Rng) -> Edge {
  var edge = Edge(), left = 0
  while left < 60 {
    right = left + rng.between(1, 4)
    if rng.chance(0.95) { edge.cover(Step { left, right, reach: rng.below(6) }) }
    left = right
  }

  edge
}

fn level(left: Int, right: Int, reach: Int) -> Edge {
  var edge = Edge()
  edge.cover(Step { left, right, reach })
  edge
}

fn smoothed(take edge: Edge, min_step: Int) -> List<Step> {
  edge.smooth(min_step, List.filled(edge.list().size, 9))
  edge.list()
}

test "the filled edge is smoothed as the exact one is, however that changes" (seed: u32) {
  var rng = random.new(seed), dented = DentedEdge(random_edge(edit rng))
  min_step = rng.between(1, 5)
  for _ in 0..20 {
    left = rng.below(60)
    columns = level(left, left + rng.between(1, 5), 0)
    dented.paste(random_edge(edit rng), columns)
    dented.fill(level(0, 99, 9), except: columns, min_step)
    expect smoothed(dented.filled, min_step) == smoothed(dented.exact, min_step)
  }
}

test "a line of uneven words stays a few steps as it loses them" {
  var words = Edge()
  for x in 0..1000 { words.cover(Step { left: x, right: x + 1, reach: x % 3 }) }
  var dented = DentedEdge(words)
  for x in reverse 0..1000 {
    dented.paste(Edge(), level(x, x + 1, 0))
    dented.fill(level(0, 1000, 2), except: Edge(), min_step: 2)
    expect dented.exact.list().size == x and dented.filled.list().size <= 5
  }
}
