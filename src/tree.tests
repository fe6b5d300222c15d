test "spans keep the caller's order, and their items are in reading order" {
  late = Span { start: 3, end: 5, padding: 1 }
  early = Span { start: 1, end: 2, padding: 4 }
  tree = flatten([Span { start: 1, end: 5, padding: 2, children: [late, early] }], 6)
  expect tree.nodes.map(node => (node.start, node.end)) == [(0, 6), (1, 5), (3, 5), (1, 2)]
  expect tree.nodes[0].items == [:fragment(0), :node(1), :fragment(5)]
  expect tree.nodes[1].items == [:node(3), :fragment(2), :node(2)]
  expect tree.around.map(level => level.thickness) == [0, 6, 2, 3, 3, 0]
  expect tree.gaps.map(gap => gap.level.thickness) == [0, 0, 2, 2, 3, 0]
  expect tree.gaps.map(gap => gap.level.depth) == [0, 0, 1, 1, 2, 0]
}

fn inside_parent(children: [Span]) -> Tree { flatten([Span { start: 1, end: 4, children }], 5) }

test "a span has to cover some of its parent's fragments, and no others" {
  expect inside_parent([Span { start: 2, end: each(1, 2) }]) fails BadSpan {
    index: 1,
    problem: :empty,
  }

  expect inside_parent([each(Span { start: 0, end: 2 }, Span { start: 2, end: 5 })]) fails BadSpan {
    index: 1,
    problem: :out_of_bounds,
  }

  expect flatten([each(Span { start: -1, end: 2 }, Span { start: 2, end: 6 })], 5) fails BadSpan {
    index: 0,
    problem: :out_of_bounds,
  }
}

test "siblings can't share a fragment" {
  expect inside_parent([Span { start: 2, end: 4 }, Span { start: 1, end: 3 }]) fails BadSpan {
    index: 1,
    problem: :overlaps_sibling,
  }

  expect inside_parent([Span { start: 1, end: 4 }, Span { start: 1, end: 4 }]) fails BadSpan {
    index: 2,
    problem: :overlaps_sibling,
  }
}

test "a padding that's out of range is refused" {
  expect inside_parent([
    Span { start: 1, end: 2, padding: each(-1, max_measure + 1) },
  ]) fails BadSpan { index: 1, problem: :bad_padding }
}

test "the span that takes the total padding past its limit is refused" {
  child = Span { start: 0, end: 1, padding: 4 }
  spans = [
    Span { start: 0, end: 1, padding: 3, children: [child] },
    Span { start: 1, end: 2, padding: 2 },
  ]
  expect nodes_of(spans, 2, limit: 9).size == 4
  expect nodes_of(spans, 2, limit: 8) fails BadSpan { index: 2, problem: :bad_padding }
  expect nodes_of(spans, 2, limit: 6) fails BadSpan { index: 1, problem: :bad_padding }
}

test "a margin that's out of range, or on a span with no padding, is refused" {
  (padding, margin) = each((1, -1), (1, max_measure + 1), (0, 1), (0, -1))
  spans = [Span { start: 0, end: 1, padding, margin }]
  expect flatten(spans, 1) fails BadSpan { index: 0, problem: :bad_margin }
  expect flatten([Span { start: 0, end: 1, padding: 5, children: spans }], 1) fails BadSpan {
    index: 1,
    problem: :bad_margin,
  }
}

test "margins count toward the total, and what takes it past its limit is blamed" {
  spans = [
    Span { start: 0, end: 1, padding: 3, margin: 4 },
    Span { start: 1, end: 2, padding: 2, margin: 1 },
  ]

  expect nodes_of(spans, 2, limit: 10).size == 3
  expect nodes_of(spans, 2, limit: 9) fails BadSpan { index: 1, problem: :bad_margin }
  expect nodes_of(spans, 2, limit: 8) fails BadSpan { index: 1, problem: :bad_padding }
  expect nodes_of(spans, 2, limit: 6) fails BadSpan { index: 0, problem: :bad_margin }
}

expect "{BadSpan { index: 0, problem: :bad_margin }}".starts_with("span 0 has a margin that's")
expect "{BadSpan { index: 2, problem: :empty }}" == "span 2 covers no fragments"
