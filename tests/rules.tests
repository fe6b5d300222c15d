// Checks the rules about outlines on the polygons that a caller gets, one column at a time. It
// assumes nothing about how they were made.
import outlines { Layout, Outline, Point, Polygon, Rect, Span }
import ./model { box_of, padded }

fn corner(polygon: Polygon, at: Int) -> Point { polygon.corners[at % polygon.corners.size] }

fn side(polygon: Polygon, at: Int) -> Rect {
  (a, b) = (corner(polygon, at), corner(polygon, at + 1))
  Rect { left: min(a.x, b.x), top: min(a.y, b.y), right: max(a.x, b.x), bottom: max(a.y, b.y) }
}

fn expect_roundable(polygon: Polygon) {
  count = polygon.corners.size
  expect count >= 4 and count % 2 == 0

  var twice_area = 0
  for i in 0..count {
    (a, b) = (corner(polygon, i), corner(polygon, i + 1))
    expect (a.y == b.y) == (i % 2 == 0) and (a.x == b.x) == (i % 2 == 1)
    twice_area += a.x * b.y - b.x * a.y
    for j in i + 2..min(count, count + i - 1) {
      expect not overlap(padded(side(polygon, i), 1), side(polygon, j))
    }
  }

  expect twice_area > 0  // With y growing downward, that's clockwise.
}

pub fn overlap(a: Rect, b: Rect) -> Bool {
  a.left < b.right and b.left < a.right and a.top < b.bottom and b.top < a.bottom
}

// Cuts an outline's inside into strips that are one unit wide.
pub fn strips(outline: Outline) -> List<Rect> {
  var found = List<Rect>()
  for polygon in outline.polygons {
    sides = List.filled_by(polygon.corners.size, at => side(polygon, at))
    xs = polygon.corners.map(point => point.x).sorted()
    for x in xs[0]..xs[xs.size - 1] {
      crossings = sides.filter(s => s.left <= x < s.right).map(s => s.top).sorted()
      for pair in crossings.chunks(2) {
        found.push(Rect { left: x, top: pair[0], right: x + 1, bottom: pair[1] })
      }
    }
  }

  found
}

pub fn covers(inside: [Rect], box: Rect) -> Bool {
  columns = inside.count(
    s => box.left <= s.left < box.right and s.top <= box.top and box.bottom <= s.bottom
  )
  box.top == box.bottom or columns == box.right - box.left
}

fn has_area(box: Rect) -> Bool { box.left < box.right and box.top < box.bottom }

// Counts the runs of strips in which each shares some of a side with the one before.
fn piece_count(inside: [Rect]) -> Int {
  var count = 0
  for at, strip in inside {
    if at == 0 or not overlap(Rect { ..strip, left: strip.left - 1 }, inside[at - 1]) { count += 1 }
  }

  count
}

// Checks some siblings, whose outlines start at next, and returns the strips of them all, each
// with its span's margin.
fn expect_siblings(layout: Layout, spans: [Span], depth: Int, edit next: Int) -> List<(Rect, Int)> {
  var taken = List<(Rect, Int)>()
  for span in spans {
    outline = layout.outlines[next]
    next += 1
    expect (outline.start, outline.end, outline.depth) == (span.start, span.end, depth)
    for polygon in outline.polygons { expect_roundable(polygon) }

    inside = strips(outline)
    expect outline.polygons.size == piece_count(inside)
    children = expect_siblings(layout, span.children, depth + 1, edit next)
    expect children.all(
      ((strip, margin)) => covers(inside, padded(strip, max(span.padding, margin)))
    )
    expect model.needs(span, layout.fragments).all(box => covers(inside, box))
    for at, fragment in layout.fragments {
      box = box_of(fragment)
      if span.start <= at < span.end {
        expect covers(inside, padded(box, span.padding))
      } else if has_area(box) {
        expect not inside.any(strip => overlap(padded(strip, span.margin), box))
      }
    }

    for strip in inside {
      expect not taken.any(
        ((other, margin)) => overlap(padded(strip, max(span.margin, margin)), other)
      )
    }

    // An outline's own strips need no margin between them.
    for at, strip in inside {
      expect not inside[..at].any(other => overlap(strip, other))
      taken.push((strip, span.margin))
    }
  }

  taken
}

pub fn expect_rules(layout: Layout, spans: [Span]) {
  var next = 0
  _ = expect_siblings(layout, spans, 0, edit next)
  expect next == layout.outlines.size
}
