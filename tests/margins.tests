import outlines { BadSpan, Rect, Span, arrange }
import ./samples { drawn, placed, positions, spaced, span, tops, words }

test "neighbors on a line share the larger of their margins, and use the space that's there" {
  fragments = [0, 20, 40, 70].map(x => placed(0, x, 0))
  layout = arrange(fragments, [spaced(1, 2, 2, 3), spaced(2, 3, 1, 5)])
  expect positions(layout) == "0,0 25,0 53,0 83,0"
  expect drawn(layout) == ["23,-2 47,-2 47,12 23,12", "52,-1 74,-1 74,11 52,11"]
}

test "a child's margin only takes room on a line where it doesn't fit in its parent's padding" {
  (margin, x) = each((0, 31), (4, 31), (5, 32), (9, 36))
  child = spaced(0, 1, 2, margin)
  expect arrange(words(["a b"]), [spaced(0, 1, 4, 15, [child])]).fragments[1].x == x
}

test "siblings keep their margins inside a parent, however much padding it has" {
  children = [spaced(0, 1, 2, 11), spaced(1, 2, 2, 7)]
  expect positions(arrange(words(["a b"]), [span(0, 2, each(0, 7, 9, 50), children)])) == "0,0 25,0"
}

test "lines part by the larger of two margins, which the bounds leave out" {
  (upper, lower) = each((3, 1), (1, 3))
  layout =
    arrange([placed(0, 0, 0), placed(1, 0, 12)], [spaced(0, 1, 2, upper), spaced(1, 2, 2, lower)])
  expect positions(layout) == "0,0 0,17"
  expect drawn(layout) == ["-2,-2 22,-2 22,12 -2,12", "-2,15 22,15 22,29 -2,29"]
  expect layout.bounds() == Rect { left: -2, top: -2, right: 22, bottom: 29 }
}

test "a line doesn't move for an outline that's far enough to one side" {
  spans = [spaced(0, 1, 2, 3)]
  expect positions(arrange([placed(0, 0, 0), placed(1, 25, 12)], spans)) == "0,0 25,12"
  expect positions(arrange([placed(0, 0, 0), placed(1, 24, 12)], spans)) == "0,0 24,15"
}

test "a margin reaches past a short line, even inside its parent's padding" {
  spans = [span(0, 3, each(0, 100), [spaced(0, 1, 1, 20)])]
  expect tops(["      a", "b", "      c"], spans) == [0, 12, 31]
}

test "a margin only keeps clear of a space that's in some other span" {
  lines: List<Str> = ["a     b", "   c"]
  expect tops(lines, [spaced(2, 3, 1, 4)]) == [0, 0, 12]
  expect tops(lines, [spaced(0, 3, 1, 4, [spaced(2, 3, 1, 4)])]) == [0, 0, 12]
  expect tops(lines, [span(0, 2, 0), spaced(2, 3, 1, 4)]) == [0, 0, 15]
}

test "a span's own lines need no margin between them" {
  expect tops(["a b", "c"], [spaced(0, 3, 1, 50)]) == [0, 0, 12]
}

test "a span that wraps keeps its margin from the words beside it and above it" {
  fragments = [
    placed(0, 0, 0, 30, 16),
    placed(0, 35, 0, 50, 16),
    placed(1, 0, 18, 50, 16),
    placed(1, 55, 18, 30, 16),
  ]

  layout = arrange(fragments, [span(0, 4, 4, [spaced(1, 3, 6, 2)])])
  expect positions(layout) == "0,0 38,0 0,24 58,24"
  expect drawn(layout)
    == ["-10,-10 98,-10 98,50 -10,50", "-6,18 32,18 32,-6 94,-6 94,22 56,22 56,46 -6,46"]
}

test "a parent stands off by its padding or its child's margin, whichever is larger" {
  (padding, margin, child_margin, expected, x) = each(
    (4, 1, 3, "-6,-6 26,-6 26,16 -6,16", 27),
    (4, 1, 7, "-9,-9 29,-9 29,19 -9,19", 30),
    (0, 0, 7, "-9,-9 29,-9 29,19 -9,19", 29),
  )

  parent = spaced(0, 1, padding, margin, [spaced(0, 1, 2, child_margin)])
  layout = arrange([placed(0, 0, 0), placed(0, 20, 0)], [parent])
  expect drawn(layout) == [expected, "-2,-2 22,-2 22,12 -2,12"]
  expect positions(layout) == "0,0 {x},0"
}

test "a step stays if the outline's own margin needs it" {
  fragments = [placed(0, 40, 0), placed(1, 0, 14, 30, 14), placed(1, 30, 18, 30, 10)]
  (margin, expected) =
    each((2, "-2,12 62,12 62,30 -2,30"), (3, "-2,12 32,12 32,16 62,16 62,30 -2,30"))

  layout = arrange(fragments, [spaced(1, 3, 2, margin)])
  expect drawn(layout) == [expected] and layout.fragments == fragments
}

test "a step stays if a neighbor's margin needs it, and two margins are shared there too" {
  fragments = [placed(0, 40, -1), placed(1, 0, 14, 30, 14), placed(1, 30, 18, 30, 10)]
  (neighbor, own, corners) = each((2, 0, 4), (2, 2, 4), (3, 0, 6), (3, 2, 6))
  layout = arrange(fragments, [spaced(0, 1, 1, neighbor), spaced(1, 3, 2, own)])
  expect layout.outlines[1].polygons[0].corners.size == corners and layout.fragments == fragments
}

test "a wrong margin is refused, and the largest one moves nothing that's alone" {
  fragments = [placed(0, 0, 0)]
  for wrong in [spaced(0, 1, 1, -1), spaced(0, 1, 1, 2_147_483_648), spaced(0, 1, 0, 1)] {
    expect arrange(fragments, [wrong]) fails BadSpan { index: 0, problem: :bad_margin }
  }

  layout = arrange(fragments, [spaced(0, 1, 1, 2_147_483_647)])
  expect positions(layout) == "0,0" and drawn(layout) == ["-1,-1 21,-1 21,11 -1,11"]
}
