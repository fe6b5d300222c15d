// Checks which steps are filled in, on the polygons that a caller gets.
import outlines { Fragment, Layout, Outline, Polygon, Rect, Span, arrange }
import ./model { box_of, loose_fragments, padded }
import ./rules { covers, strips }
import ./samples { drawn, large_sample, placed, random_sample, random_samples, span, words }

// Returns the box that would fill each step in a polygon's top or bottom, if it's a small one.
fn small_steps(polygon: Polygon, min_step: Int) -> List<Rect> {
  var boxes = List<Rect>()
  for at in 0..polygon.corners.size - 2 by 2 {
    [a, b, c, d] = polygon.corners[at..at + 4] else panic("that's four corners")
    is_top = a.x < b.x
    if is_top != (c.x < d.x) { continue }  // The polygon ends here, and turns back.

    (from, to) = if is_top == (a.y > c.y) { (a.x, b.x) } else { (c.x, d.x) }
    if min((to - from).abs(), (a.y - c.y).abs()) < min_step {
      boxes.push(Rect {
        left: min(from, to),
        top: min(a.y, c.y),
        right: max(from, to),
        bottom: max(a.y, c.y),
      })
    }
  }

  boxes
}

fn is_in_the_way(upper: Rect, lower: Rect) -> Bool {
  max(upper.left, lower.left) < min(upper.right, lower.right) and lower.top < upper.bottom
}

// Expects that filling any small step of a span's children would come too near a neighbor, or the
// span's own outline. inside is the span's strips, or none if it stands for the whole text.
fn expect_no_room(
  layout: Layout,
  parent: Span,
  inside: List<Rect>?,
  min_step: Int,
  edit next: Int,
) {
  // The boxes that the children and the loose fragments take up, each with where it's read and
  // its margin.
  var taken = loose_fragments(parent.start, parent.end, parent.children)
    .map(at => (at, 0, box_of(layout.fragments[at])))
  var steps = List<(Int, Int, Rect)>()
  for child in parent.children {
    outline = layout.outlines[next]
    next += 1
    for strip in strips(outline) { taken.push((child.start, child.margin, strip)) }
    for polygon in outline.polygons {
      for step in small_steps(polygon, min_step) { steps.push((child.start, child.margin, step)) }
    }

    expect_no_room(layout, child, strips(outline), min_step, edit next)
  }

  for (start, margin, step) in steps {
    meets_neighbor = taken.any(((at, other_margin, box)) => {
      clear = padded(step, max(margin, other_margin))
      at < start and is_in_the_way(box, clear) or at > start and is_in_the_way(clear, box)
    })

    expect meets_neighbor
      or inside is some(boxes) and not covers(boxes, padded(step, max(parent.padding, margin)))
  }
}

test "a small step only stays if there's no room to fill it" (seed: u32) {
  min_step: Size = each(2, 5, 1000)
  for sample in random_samples(seed) {
    layout = arrange(sample.fragments, sample.spans, min_step)
    var next = 0
    expect_no_room(
      layout,
      span(0, layout.fragments.size, 0, sample.spans),
      none,
      min_step,
      edit next,
    )
  }
}

test "the small steps in a larger text are filled too" {
  sample = large_sample(u32(each(0..24)))
  layout = arrange(sample.fragments, sample.spans, min_step: 5)
  var next = 0
  expect_no_room(layout, span(0, layout.fragments.size, 0, sample.spans), none, 5, edit next)
}

test "a deeply nested outline is simplified too" {
  var spans: List<Span> = [span(0, 3, 1, [span(1, 2, 2)])]
  for _ in 0..each(1, 2, 50) { spans = [span(0, 3, 1, spans)] }
  expect arrange(words(["a b c"]), spans).outlines.all(each_one => {
    each_one.polygons.map(polygon => polygon.corners.size) == [4]
  })
}

test "a step is filled right up to the text above it" {
  fragments = [
    Fragment { line: 0, x: 0, y: 0, width: 5, height: 10 },
    Fragment { line: 1, x: 0, y: 12, width: 10, height: 8 },
    Fragment { line: 1, x: 10, y: 10, width: 10, height: 10 },
  ]

  expect arrange(fragments, [span(1, 3, 0)]).outlines[0].polygons[0].corners.size == 4
}

// Arranges a span around two neighbors whose tops differ by rise, and counts its corners. The rest
// of the line has fragments of these heights.
fn corners_beside(rise: Int, heights: [Int], min_step: Size? = none) -> Int {
  var fragments: List<Fragment> = [
    Fragment { line: 0, x: 0, y: 0, width: 100, height: 50 },
    Fragment { line: 0, x: 100, y: rise, width: 100, height: 50 - rise },
  ]

  for height in heights {
    fragments.push(Fragment { line: 0, x: 100 * fragments.size, y: 0, width: 100, height })
  }

  arrange(fragments, [span(0, 2, 0)], min_step).outlines[0].polygons[0].corners.size
}

test "a step is small if it's less than the median height, or the size that's given" {
  expect corners_beside(9, [2, 10, 3]) == 4
  expect corners_beside(10, [2, 10, 3]) == 6

  // With an even count, the median is the taller of the middle two.
  expect corners_beside(9, [2, 10, 3, 4]) == 4
  expect corners_beside(10, [2, 10, 3, 4]) == 6

  expect corners_beside(19, [2, 10, 3], min_step: 20) == 4
  expect corners_beside(5, [2, 10, 3], min_step: 5) == 6
}

test "hidden lines don't turn an outline jagged" {
  shown = List.filled_by(3, at => placed(0, 30 * at, 0))
  fragments = shown + List.filled_by(4, at => placed(at + 1, 0, 40, height: 0))
  spans = [span(0, 3, 1, [span(1, 2, 2)])]
  expect arrange(fragments, spans).fragments == fragments
  expect drawn(arrange(fragments, spans))[0] == "-1,-3 81,-3 81,13 -1,13"
  expect drawn(arrange(fragments, spans, min_step: 0))[0]
    == "-1,-1 27,-1 27,-3 53,-3 53,-1 81,-1 81,11 53,11 53,13 27,13 27,11 -1,11"
}

test "every step is kept if no fragment has a height" {
  fragments = List.filled_by(3, at => placed(0, 30 * at, 0, height: 0))
  expect drawn(arrange(fragments, [span(0, 3, 1, [span(1, 2, 2)])]))[0]
    == "-1,-1 27,-1 27,-3 53,-3 53,-1 81,-1 81,1 53,1 53,3 27,3 27,1 -1,1"
}

test "an outline with no small step is left as it is" (seed: u32) {
  min_step: Size = each(2, 3, 5)
  for sample in random_samples(seed) {
    simple = arrange(sample.fragments, sample.spans, min_step)
    for at, tight in arrange(sample.fragments, sample.spans, min_step: 0).outlines {
      if tight.polygons is [polygon] and small_steps(polygon, min_step).is_empty() {
        expect simple.outlines[at] == tight
      }
    }
  }
}

test "the default is the median height of the fragments that have some" (seed: u32) {
  sample = large_sample(seed)
  heights = sample.fragments.map(fragment => fragment.height).filter(height => height > 0).sorted()
  median = heights.get(heights.size / 2) else 0
  expect arrange(sample.fragments, sample.spans) == arrange(sample.fragments, sample.spans, median)
}

test "hidden lines far below a text change none of its outlines" (seed: u32, widths: List<u8>) {
  sample = random_sample(seed)
  hidden = List.filled_by(widths.size, at => placed(100 + at, 0, 10_000, widths[at], height: 0))
  expect arrange(sample.fragments + hidden, sample.spans).outlines
    == arrange(sample.fragments, sample.spans).outlines
}

// Returns how far out an outline's top or bottom lies in each column, from left to right.
fn reaches(outline: Outline, is_top: Bool) -> List<(Int, Int)> {
  strips(outline).map(strip => (strip.left, if is_top { -strip.top } else { strip.bottom }))
}

// Expects each step to stay where it is, unless it's narrow or another is just beyond it.
fn expect_large_steps_stay(tight: [(Int, Int)], simple: [(Int, Int)], min_step: Int) {
  expect simple.size == tight.size
  for at, (x, reach) in tight {
    is_wide = at + min_step <= tight.size
      and tight[at..at + min_step] == List.filled_by(min_step, i => (x + i, reach))
    if is_wide and not tight.any(((_, other)) => reach < other < reach + min_step) {
      expect simple[at..at + min_step] == tight[at..at + min_step]
    }
  }
}

test "a large step stays, even in an outline that has small ones" (seed: u32) {
  min_step: Size = each(2, 3, 5)
  for sample in random_samples(seed) {
    simple = arrange(sample.fragments, sample.spans, min_step).outlines
    for at, tight in arrange(sample.fragments, sample.spans, min_step: 0).outlines {
      for is_top in [true, false] {
        expect_large_steps_stay(reaches(tight, is_top), reaches(simple[at], is_top), min_step)
      }
    }
  }
}
