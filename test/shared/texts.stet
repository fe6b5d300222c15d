// Large texts and spans that several scripts use.
import outlines { Fragment, Span }
import random

// Makes words of random widths, with a space after each. line_of gives a word's line, by its index.
// In a text with carets, every third fragment has no width, and is taller than the words.
pub fn running_text(
  count: Int,
  line_of: fn(Int) -> Int,
  space: Int = 8,
  has_carets: Bool = false,
) -> List<Fragment> {
  var rng = random.new(1), fragments = List<Fragment>(), x = 0
  for at in 0..count {
    line = line_of(at)
    if fragments.last()?.line != line { x = 0 }
    (width, height) = if has_carets and at % 3 == 1 { (0, 18) } else { (rng.between(8, 80), 16) }
    fragments.push(Fragment { line, x, y: 20 * line, width, height })
    x += width + space
  }

  fragments
}

// Turns a text over from left to right.
fn mirrored(fragments: [Fragment]) -> List<Fragment> {
  fragments.map(f => Fragment { ..f, x: -f.x - f.width }).reversed().sorted_by(f => f.line)
}

fn upside_down(fragments: [Fragment]) -> List<Fragment> {
  fragments.map(f => Fragment { ..f, line: -f.line, y: -f.y - f.height }).sorted_by(f => f.line)
}

// Returns a text with no alignments, and its three mirror images.
pub fn images_of(fragments: [Fragment]) -> List<List<Fragment>> {
  [copy fragments, mirrored(fragments), upside_down(fragments), upside_down(mirrored(fragments))]
}

// Gives a span to each run of some size, among this many fragments.
pub fn runs(count: Int, size: Int, padding: Int, margin: Int = 0) -> List<Span> {
  List.filled_by(count / size, at => Span {
    start: at * size,
    end: (at + 1) * size,
    padding,
    margin,
  })
}

// Halves the fragments again and again, and gives each half a span.
pub fn halves(start: Int, end: Int, padding: Int, margin: Int = 0) -> List<Span> {
  max_depth 64

  if end - start < 2 { return [] }
  middle = (start + end) / 2
  [
    Span { start, end: middle, padding, margin, children: halves(start, middle, padding, margin) },
    Span { start: middle, end, padding, margin, children: halves(middle, end, padding, margin) },
  ]
}

// Makes a chain of spans with no padding, which take in the fragments one at a time in some order.
// Each comes with its own span, if there's a list of those.
pub fn chain(order: [Int], operands: [Span]) -> List<Span> {
  var spans = List<Span>(), start = order[0], end = order[0] + 1
  for at in order {
    start = min(start, at)
    end = max(end, at + 1)
    if operands.get(at) is some(operand) { spans.push(operand) }
    spans = [Span { start, end, children: spans }]
  }

  spans
}
