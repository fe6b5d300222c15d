import outlines { Fragment, Point, Rect, Span, arrange }
import tasks
import ./samples { spaced, span, words }

test "the largest measurements don't overflow" {
  most = 0x7fff_ffff
  fragments = [
    Fragment { line: Int.min_value(), x: -most, y: -most, width: most, height: most },
    Fragment { line: Int.min_value(), x: 0, y: -most, width: most, height: most },
    Fragment { line: Int.max_value(), x: most, y: most, width: most, height: most },
  ]

  spans = List.filled_by(3, at => span(at, at + 1, most, [span(at, at + 1, most)]))
  layout = arrange(fragments, spans)
  expect layout.fragments.map(f => (f.x, f.y))
    == [(-most, -most), (4 * most, -most), (most, 4 * most)]
  expect layout.bounds()
    == Rect { left: -3 * most, top: -3 * most, right: 7 * most, bottom: 7 * most }
}

test "the largest margins don't overflow" {
  most = 0x7fff_ffff
  spans = List.filled_by(3, at => spaced(at, at + 1, 1, most, [spaced(at, at + 1, most, most)]))
  layout = arrange(words(["a b", "c"]), spans)
  expect layout.fragments.map(f => (f.x, f.y)) == [(0, 0), (5 * most + 10, 0), (0, 5 * most + 10)]
  expect layout.bounds()
    == Rect { left: -2 * most, top: -2 * most, right: 7 * most + 20, bottom: 7 * most + 20 }
}

test "aligned lines can add up to far more than the largest measurement" {
  most = 0x7fff_ffff
  fragments = List.filled_by(2000, at => Fragment {
    line: at / 2,
    x: if at % 2 == 0 { -most } else { most },
    y: at / 2 * 10,
    width: most,
    height: 10,
    aligned_with: if at > 0 and at % 2 == 0 { some(at - 1) } else { none },
  })

  layout = arrange(fragments, [span(0, 2000, 1)])
  expect layout.fragments[1999].x == 1999 * most
  expect layout.bounds()
    == Rect { left: -most - 1, top: -1, right: 2000 * most + 1, bottom: 10_001 }
}

test "spans can nest 100,000 deep" {
  var nested = span(0, 1, 1)
  for _ in 1..100_000 {
    nested = Span { start: 0, end: 1, padding: 1, children: [nested] }
  }

  layout = arrange(words(["a b"]), [nested])
  expect layout.fragments[1].x == 100_010
  expect layout.outlines[0].polygons[0].corners[0] == Point { x: -100_000, y: -100_000 }
}

test "a long text, with a span for each word, is spaced evenly to its end" {
  fragments = words(List.filled(10_000, "a b c d e f g h i j"[..]))
  children = List.filled_by(fragments.size, at => span(at, at + 1, 6))
  layout = arrange(fragments, [span(0, fragments.size, 1, children)])
  expect layout.fragments[99_999]
    == Fragment { line: 9999, x: 9 * 22, y: 9999 * 22, width: 10, height: 10 }
  expect layout.outlines[0].polygons.map(polygon => polygon.corners.size) == [4]
}

test "an unpadded chain of tokens that touch takes little memory" {
  // This is like a+b+c+…, with a span for each partial sum.
  fragments = List.filled_by(5000, at => {
    Fragment { line: at / 10, x: at % 10 * 8, y: at / 10 * 12, width: 8, height: 10 }
  })

  var sum = span(0, 1, 0)
  for end in 2..=fragments.size { sum = Span { start: 0, end, children: [sum] } }

  spans: List<Span> = [sum]
  layout =
    tasks.isolated(limits: tasks.Limits { memory: 32 << 20 }, () => arrange(fragments, spans))
  expect layout.fragments == fragments and layout.outlines.size == 5000
}
