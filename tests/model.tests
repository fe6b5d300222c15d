// A slow, plain account of what the outlines need. It shares no code with the package.
import outlines { Fragment, Rect, Span }

pub fn box_of(fragment: Fragment) -> Rect {
  Rect {
    left: fragment.x,
    top: fragment.y,
    right: fragment.x + fragment.width,
    bottom: fragment.y + fragment.height,
  }
}

pub fn padded(box: Rect, padding: Int) -> Rect {
  Rect {
    left: box.left - padding,
    top: box.top - padding,
    right: box.right + padding,
    bottom: box.bottom + padding,
  }
}

// Returns the boxes that a span's outline has to cover: its fragments, the spaces between them, and
// whatever its children have to cover, all with its padding.
pub fn needs(span: Span, fragments: [Fragment]) -> List<Rect> {
  var boxes = span.children.flat_map(child => needs(child, fragments))
  for at in span.start..span.end {
    b = box_of(fragments[at])
    boxes.push(b)
    if at > span.start and fragments[at - 1].line == fragments[at].line {
      a = box_of(fragments[at - 1])
      ys = [a.top, a.bottom, b.top, b.bottom].sorted()
      do_face = a.top < b.bottom and b.top < a.bottom and ys[1] < ys[2]
      (top, bottom) = if do_face { (ys[1], ys[2]) } else { (ys[0], ys[3]) }
      boxes.push(Rect { left: a.right, top, right: b.left, bottom })
    }
  }

  boxes.map(box => padded(box, span.padding))
}

// Returns the indexes from start to end that none of the spans covers.
pub fn loose_fragments(start: Int, end: Int, spans: [Span]) -> List<Int> {
  List
    .filled_by(end - start, i => start + i)
    .filter(at => not spans.any(span => span.start <= at < span.end))
}

// Whether each of these siblings and of the fragments among them is beside or below all the earlier
// ones, and the same goes inside each sibling.
pub fn has_room(fragments: [Fragment], start: Int, end: Int, siblings: [Span]) -> Bool {
  loose = loose_fragments(start, end, siblings).map(at => Span { start: at, end: at + 1 })
  var earlier = List<Rect>()
  for span in (loose + siblings).sorted_by(each_span => each_span.start) {
    boxes = needs(span, fragments)
    for a in earlier {
      if boxes.any(b => a.left < b.right and b.left < a.right and b.top < a.bottom) { return false }
    }

    earlier.extend(boxes)
  }

  siblings.all(span => has_room(fragments, span.start, span.end, span.children))
}

// Returns how far the outlines that end at a fragment reach to its right, plus how far those that
// start at the next one reach to its left.
pub fn width_needed_after(at: Int, spans: [Span]) -> Int {
  spans.sum(span => {
    own = if span.end == at + 1 or span.start == at + 1 { span.padding } else { 0 }
    own + width_needed_after(at, span.children)
  })
}
