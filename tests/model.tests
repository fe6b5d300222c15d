// A slow, plain account of what the outlines need. It shares no code with the package.
import outlines { Fragment, Rect, Span }

pub fn box_of(fragment: Fragment) -> Rect {
  Rect {
    left: fragment.x,
    top: fragment.y,
    right: fragment.x + fragment.width,
    bottom: fragment.y + fragment.height,
  }
}

pub fn padded(box: Rect, padding: Int) -> Rect {
  Rect {
    left: box.left - padding,
    top: box.top - padding,
    right: box.right + padding,
    bottom: box.bottom + padding,
  }
}

// Returns the boxes that a span's outline has to cover: its fragments and the spaces between them,
// with its padding, and whatever its children have to cover, with its padding or their margin.
pub fn needs(span: Span, fragments: [Fragment]) -> List<Rect> {
  var boxes = span.children.flat_map(child => {
    needs(child, fragments).map(box => padded(box, max(span.padding, child.margin)))
  })

  for at in span.start..span.end {
    b = box_of(fragments[at])
    boxes.push(padded(b, span.padding))
    if at > span.start and fragments[at - 1].line == fragments[at].line {
      a = box_of(fragments[at - 1])
      ys = [a.top, a.bottom, b.top, b.bottom].sorted()
      do_face = a.top < b.bottom and b.top < a.bottom and ys[1] < ys[2]
      (top, bottom) = if do_face { (ys[1], ys[2]) } else { (ys[0], ys[3]) }
      boxes.push(padded(Rect { left: a.right, top, right: b.left, bottom }, span.padding))
    }
  }

  boxes
}

// Returns the indexes from start to end that none of the spans covers.
pub fn loose_fragments(start: Int, end: Int, spans: [Span]) -> List<Int> {
  List
    .filled_by(end - start, i => start + i)
    .filter(at => not spans.any(span => span.start <= at < span.end))
}

// Whether each of these siblings and of the fragments among them is beside or below all the earlier
// ones, by the larger of the two margins, and the same goes inside each sibling.
pub fn has_room(fragments: [Fragment], start: Int, end: Int, siblings: [Span]) -> Bool {
  loose = loose_fragments(start, end, siblings).map(at => Span { start: at, end: at + 1 })
  var earlier = List<(Rect, Int)>()
  for span in (loose + siblings).sorted_by(each_span => each_span.start) {
    boxes = needs(span, fragments)
    for (box, margin) in earlier {
      a = padded(box, max(margin, span.margin))
      if boxes.any(b => a.left < b.right and b.left < a.right and b.top < a.bottom) { return false }
    }

    earlier.extend(boxes.map(box => (box, span.margin)))
  }

  siblings.all(span => has_room(fragments, span.start, span.end, span.children))
}

// Returns how far a span's outline is from one of its fragments.
fn reach_from(at: Int, span: Span) -> Int {
  child = span.children.first_where(inner => inner.start <= at < inner.end) else return span.padding
  reach_from(at, child) + max(span.padding, child.margin)
}

// Returns how far the outlines that end at a fragment reach to its right, plus how far those that
// start at the next one reach to its left, and the margin between them.
pub fn width_needed_after(at: Int, spans: [Span]) -> Int {
  if spans.first_where(span => span.start <= at and at + 1 < span.end) is some(around_both) {
    return width_needed_after(at, around_both.children)
  }

  var width = 0, margin = 0
  for span in spans {
    if span.end == at + 1 or span.start == at + 1 {
      width += reach_from(max(at, span.start), span)
      margin = max(margin, span.margin)
    }
  }

  width + margin
}

fn has_padding(spans: [Span]) -> Bool {
  spans.any(span => span.padding > 0 or has_padding(span.children))
}

// Returns where a line has to start, given its first fragment and where the others ended up.
pub fn start_of_line(first: Fragment, moved: [Fragment], spans: [Span]) -> Int {
  if first.aligned_with is some(named) and has_padding(spans) { moved[named].x } else { first.x }
}
