// Small texts whose answers a caller might not expect. README.md or NOTES.md gives each rule.
import outlines { Span, arrange }
import ./samples { drawn, placed, positions, spaced, span }

test "a caret moves the text after it" {
  (first, last, spans) = (placed(0, 0, 0), placed(0, 30, 0), [span(0, 1, 3)])
  plain = arrange([first, last], spans)
  with_caret = arrange([first, placed(0, 20, 0, width: 0), last], spans)
  expect positions(plain) == "0,0 30,0"
  expect positions(with_caret) == "0,0 23,0 33,0"
  expect drawn(plain) == ["-3,-3 23,-3 23,13 -3,13"] and drawn(with_caret) == drawn(plain)
}

test "padded spans open a fold, and spans with no padding don't" {
  hidden = List.filled_by(3, at => placed(at + 1, 0, 10, height: 0))
  fragments = [placed(0, 0, 0)] + hidden + [placed(4, 0, 10)]

  opened = arrange(fragments, [1, 2, 3].map(at => span(at, at + 1, 2)))
  expect positions(opened) == "0,0 0,12 0,16 0,20 0,22"
  expect drawn(opened)[0] == "-2,10 22,10 22,14 -2,14"

  closed = arrange(fragments, [1, 2, 3].map(at => span(at, at + 1, 0)))
  expect closed.fragments == fragments
  expect closed.outlines.map(outline => outline.polygons.size) == [0, 0, 0]
}

test "a thin neck stays" {
  fragments = [placed(0, 21, 0), placed(1, 0, 100)]
  layout = arrange(fragments, [span(0, 2, 1)])
  expect layout.fragments == fragments
  expect drawn(layout) == ["-1,99 20,99 20,-1 42,-1 42,11 21,11 21,111 -1,111"]
}

test "a wide gap doesn't absorb a move" {
  fragments = [0, 25, 100].map(x => placed(0, x, 0)) + [0, 100].map(x => placed(1, x, 20))
  expect positions(arrange(fragments, [span(0, 1, 8)])) == "0,0 28,0 103,0 0,20 100,20"
}

test "a filled step can cover a caret" {
  fragments = [placed(0, 2, 0, width: 0), placed(0, 6, 0), placed(1, 0, 12, width: 26)]
  spans = [spaced(1, 3, 1, 1)]
  layout = arrange(fragments, spans)
  expect layout.fragments == fragments
  expect drawn(layout) == ["-1,-1 27,-1 27,23 -1,23"]
  expect drawn(arrange(fragments, spans, min_step: 0)) == ["-1,11 5,11 5,-1 27,-1 27,23 -1,23"]
}

test "the space between neighbors that share no height is as tall as both" {
  fragments = [placed(0, 0, 10), placed(0, 25, 0, width: 10, height: 6)]
  layout = arrange(fragments, [span(0, 2, 1)], min_step: 0)
  expect layout.fragments == fragments
  expect drawn(layout) == ["-1,9 19,9 19,-1 36,-1 36,7 26,7 26,21 -1,21"]
}

test "a word above a long sum keeps one dent open" {
  operands = List.filled_by(200, at => placed(1, 20 * at, 18, width: 10, height: 16))
  fragments = [placed(0, 1013, 0, width: 4, height: 18)] + operands
  var sum = List<Span>()
  for k in 1..=200 { sum = [span(1, k + 1, 0, sum + [span(k, k + 1, 2)])] }

  layout = arrange(fragments, sum)
  expect layout.fragments == fragments

  // The chain's outlines come first, from the longest to the shortest.
  polygons = drawn(layout)
  expect polygons.size == 400
  for k in 1..=200 {
    (outline, right) = (layout.outlines[200 - k], 20 * k - 8)
    dent = if k >= 52 { "1012,16 1012,18 1018,18 1018,16 " } else { "" }
    expect (outline.start, outline.end) == (1, k + 1)
    expect polygons[200 - k] == "-2,16 {dent}{right},16 {right},36 -2,36"
  }
}
