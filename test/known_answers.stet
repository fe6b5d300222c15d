// Checks the answers to some large texts that once took many seconds, and to their mirror images.
import outlines { Fragment, Layout, Outline, Point, Rect, Span }
import ./shared/cost { time_and_memory_limits }
import ./shared/texts { chain, images_of, runs }

// Each text needs a small part of this.
const most_time = 2s

// Returns 1 if a text goes over a limit or gets the wrong answer, and otherwise 0.
fn check(
  name: Str,
  fragments: [Fragment],
  spans: [Span],
  is_right: concurrent fn(Layout) -> Bool,
) -> Int {
  cost.check(name, time_and_memory_limits(most_time, fragments.size), fragments, spans, is_right)
}

// Whether an outline is the rectangle around its first and last fragments, with some padding.
fn is_box(outline: Outline, fragments: [Fragment], padding: Int) -> Bool {
  Rect { left, top, right, bottom } =
    fragments[outline.start].box().enclosing(fragments[outline.end - 1].box())
  outline.polygons is [polygon]
    and polygon.corners == [
      Point { x: left - padding, y: top - padding },
      Point { x: right + padding, y: top - padding },
      Point { x: right + padding, y: bottom + padding },
      Point { x: left - padding, y: bottom + padding },
    ]
}

fn are_boxes(layout: Layout, fragments: [Fragment], padding: Int) -> Bool {
  layout.fragments == fragments
    and layout.outlines.all(outline => is_box(outline, fragments, padding))
}

fn fold(hidden_width: Int) -> Int {
  shown: List<Fragment> = [
    Fragment { line: 0, x: 0, y: 0, width: 60, height: 16 },
    Fragment { line: 0, x: 70, y: 0, width: 20, height: 16 },
  ]

  hidden = List.filled_by(50_000, at => {
    Fragment { line: at + 1, x: 0, y: 16, width: hidden_width, height: 0 }
  })

  images_of(shown + hidden).sum(fragments => {
    at = fragments.find_where(f => f.width == 20) else panic("one word is 20 wide")
    spans: List<Span> = [Span { start: at, end: at + 1, padding: 2 }]
    check("a fold", fragments, spans, layout => are_boxes(layout, fragments, 2))
  })
}

// Each even line starts under the second word of the one before, and the odd lines stay behind.
fn staircase() -> Int {
  in_place = List.filled_by(200_000, at => {
    line = at / 2
    x = 30 * (at % 2) + if line % 2 == 0 { 15 * line } else { 0 }
    Fragment { line, x, y: 20 * line, width: 20, height: 10 }
  })

  aligned = List.filled_by(in_place.size, at => Fragment {
    ..in_place[at],
    x: 30 * (at % 2),
    aligned_with: if at > 0 and at % 4 == 0 { some(at - 3) } else { none },
  })

  spans = runs(aligned.size, size: 1, padding: 2, margin: 2)
  moved = List.filled_by(aligned.size, at => Fragment { ..aligned[at], x: in_place[at].x })
  check("an aligned staircase", aligned, spans, layout => are_boxes(layout, moved, 2))
    + images_of(in_place).sum(fragments => {
      check("a staircase", fragments, spans, layout => are_boxes(layout, fragments, 2))
    })
}

fn wider_and_wider() -> Int {
  lines = List.filled_by(100_000, line => {
    Fragment { line, x: 0, y: 1280 * line, width: 1280 + line / 2, height: 1024 }
  })

  // The right side steps out by min_step every 2,048 lines.
  var corners: List<Point> = [Point { x: -128, y: -128 }, Point { x: 2255, y: -128 }]
  for step in 0..48 {
    (x, y) = (2255 + 1024 * step, 2_170_752 + 2048 * 1280 * step)
    corners.extend([Point { x, y }, Point { x: x + 1024, y }])
  }

  corners.extend([Point { x: 51_407, y: 127_999_872 }, Point { x: -128, y: 127_999_872 }])

  spans: List<Span> = [Span { start: 0, end: lines.size, padding: 128 }]
  var failures = check("wider and wider", lines, spans, layout => {
    layout.outlines[0].polygons.map(polygon => polygon.corners) == [copy corners]
      and layout.bounds() == Rect { left: -128, top: -128, right: 51_407, bottom: 127_999_872 }
  })

  for at, fragments in images_of(lines) {
    (across, down) = (if at % 2 == 0 { 1 } else { -1 }, if at < 2 { 1 } else { -1 })
    failures += check("wider and wider, image {at}", fragments, spans, layout => {
      found = layout.outlines[0].polygons.flat_map(polygon => polygon.corners)
      layout.fragments == fragments
        and found.map(point => (across * point.x, down * point.y)).sorted()
          == corners.map(point => (point.x, point.y)).sorted()
    })
  }

  failures
}

// The operands of a long sum are outlined, and the spans around them have no padding.
fn long_sum() -> Int {
  fragments = List.filled_by(10_000, at => {
    Fragment { line: 0, x: 20 * at, y: 0, width: 10, height: 16 }
  })

  operands = runs(fragments.size, size: 1, padding: 2)
  [true, false].sum(is_rightward => {
    spans = chain(order_of(fragments.size, is_rightward), operands)
    check("a long sum", fragments, spans, layout => {
      layout.outlines.size == 20_000 and are_boxes(layout, fragments, 2)
    })
  })
}

fn mixed_heights() -> Int {
  words = List.filled_by(15_000, at => {
    Fragment { line: 0, x: 12 * at, y: 2 * (at % 2), width: 10, height: 16 - 2 * (at % 2) }
  })

  // The chain starts at a tall word, so each of its spans is as tall as that.
  images_of(words).sum(fragments => {
    is_rightward = fragments[0].height == 16
    check("mixed heights", fragments, chain(order_of(words.size, is_rightward), []), layout => {
      layout.outlines.size == 15_000 and are_boxes(layout, fragments, 0)
    })
  })
}

fn order_of(count: Int, is_rightward: Bool) -> List<Int> {
  List.filled_by(count, at => if is_rightward { at } else { count - 1 - at })
}

fn main() -> u8 {
  failures = long_sum()
    + mixed_heights()
    + fold(hidden_width: 40)
    + fold(hidden_width: 0)
    + wider_and_wider()
    + staircase()

  if failures == 0 { 0 } else { 1 }
}
