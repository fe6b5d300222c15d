import outlines { BadSpan, Layout, arrange }
import ./samples { placed, spaced, span, words }

fn positions(layout: Layout) -> Text { layout.fragments.map(f => "{f.x},{f.y}").join(" ") }

// Returns the polygons of all the outlines.
fn drawn(layout: Layout) -> List<Text> {
  layout.outlines.flat_map(outline => {
    outline.polygons.map(polygon => polygon.corners.map(point => "{point.x},{point.y}").join(" "))
  })
}

test "neighbors on a line share the larger of their margins, and use the space that's there" {
  fragments = [0, 20, 40, 70].map(x => placed(0, x, 0))
  layout = arrange(fragments, [spaced(1, 2, 2, 3), spaced(2, 3, 1, 5)])
  expect positions(layout) == "0,0 25,0 53,0 83,0"
  expect drawn(layout) == ["23,-2 47,-2 47,12 23,12", "52,-1 74,-1 74,11 52,11"]
}

test "a child's margin only takes room on a line where it doesn't fit in its parent's padding" {
  (margin, x) = each((0, 31), (4, 31), (5, 32), (9, 36))
  child = spaced(0, 1, 2, margin)
  expect arrange(words(["a b"]), [spaced(0, 1, 4, 15, [child])]).fragments[1].x == x
}

test "siblings keep their margins inside a parent, however much padding it has" {
  children = [spaced(0, 1, 2, 11), spaced(1, 2, 2, 7)]
  expect positions(arrange(words(["a b"]), [span(0, 2, each(0, 7, 9, 50), children)])) == "0,0 25,0"
}

test "a wrong margin is refused, and the largest one moves nothing that's alone" {
  fragments = [placed(0, 0, 0)]
  for wrong in [spaced(0, 1, 1, -1), spaced(0, 1, 1, 2_147_483_648), spaced(0, 1, 0, 1)] {
    expect arrange(fragments, [wrong]) fails BadSpan { index: 0, problem: :bad_margin }
  }

  layout = arrange(fragments, [spaced(0, 1, 1, 2_147_483_647)])
  expect positions(layout) == "0,0" and drawn(layout) == ["-1,-1 21,-1 21,11 -1,11"]
}
