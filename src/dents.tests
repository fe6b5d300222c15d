import random { Rng }
import ./edge { Small, edge_of }

fn random_edge(edit rng: Rng) -> Edge {
  var edge = Edge(), left = 0
  while left < 60 {
    right = left + rng.between(1, 4)
    if rng.chance(0.95) { edge.cover(Step { left, right, reach: rng.below(6) }) }
    left = right
  }

  edge
}

fn level(left: Int, right: Int, reach: Int) -> Edge {
  var edge = Edge()
  edge.cover(Step { left, right, reach })
  edge
}

fn smoothed(take edge: Edge, min_step: Int) -> List<Step> {
  smoothing.smooth(edit edge, min_step, List.filled(edge.list().size, 9))
  edge.list()
}

test "the filled edge is smoothed as the tight one is, however that changes" (seed: u32) {
  var rng = random.new(seed), dented = DentedEdge(random_edge(edit rng))
  min_step = rng.between(1, 5)
  for _ in 0..20 {
    left = rng.below(60)
    columns = level(left, left + rng.between(1, 5), 0)
    dented.paste(random_edge(edit rng), columns)
    dented.fill(level(0, 99, 9), except: columns, min_step)
    expect smoothed(dented.filled, min_step) == smoothed(dented.tight, min_step)
  }
}

test "a line of uneven words stays a few steps as it loses them" {
  var words = Edge()
  for x in 0..1000 { words.cover(Step { left: x, right: x + 1, reach: x % 3 }) }
  var dented = DentedEdge(words)
  for x in reverse 0..1000 {
    dented.paste(Edge(), level(x, x + 1, 0))
    dented.fill(level(0, 1000, 2), except: Edge(), min_step: 2)
    expect dented.tight.list().size == x and dented.filled.list().size <= 5
  }
}

test "a dent is filled up to its right side, and the ends and slopes stay" {
  var edge = edge_of([(2, 0), (2, 3), (2, 2), (2, 1), (2, 2), (2, 4), (2, 1)])
  smoothing.start_smoothing(edit edge, 5, List.filled(7, 9), is_dent)
  expect edge.list() == edge_of([(2, 0), (2, 3), (8, 4), (2, 1)]).list()
}

test "filling some of the dents first doesn't change how an edge is smoothed" (
  drawn: List<(Small, Small, Bool)>,
  limit: Small,
  min_step: Small,
) {
  var plain = edge_of(drawn.map(((width, reach, _)) => (Int(width), Int(reach))))
  var filled = copy plain
  limits = List.filled_by(plain.list().size, at => if drawn[at].2 { Int(limit) } else { 0 })
  smoothing.start_smoothing(edit filled, min_step, limits, is_dent)
  smoothing.smooth(edit filled, min_step, List.filled(filled.list().size, Int(limit)))
  smoothing.smooth(edit plain, min_step, List.filled(plain.list().size, Int(limit)))
  expect filled.list() == plain.list()
}
