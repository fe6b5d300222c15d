// What the scripts share for making large texts, and for arranging them within limits.
import outlines { Fragment, Layout, Span }
import tasks

// This is several times what any of the texts needs.
const bytes_per_fragment = 4000

// Turns a text over from left to right.
fn mirrored(fragments: [Fragment]) -> List<Fragment> {
  fragments.map(f => Fragment { ..f, x: -f.x - f.width }).reversed().sorted_by(f => f.line)
}

fn upside_down(fragments: [Fragment]) -> List<Fragment> {
  fragments.map(f => Fragment { ..f, line: -f.line, y: -f.y - f.height }).sorted_by(f => f.line)
}

// Returns a text with no alignments, and its three mirror images.
pub fn images_of(fragments: [Fragment]) -> List<List<Fragment>> {
  [copy fragments, mirrored(fragments), upside_down(fragments), upside_down(mirrored(fragments))]
}

// Makes a chain of spans with no padding, which take in the fragments one at a time in some order.
// Each comes with its own span, if there's a list of those.
pub fn chain(order: [Int], operands: [Span]) -> List<Span> {
  var spans = List<Span>(), start = order[0], end = order[0] + 1
  for at in order {
    start = min(start, at)
    end = max(end, at + 1)
    if operands.get(at) is some(operand) { spans.push(operand) }
    spans = [Span { start, end, children: spans }]
  }

  spans
}

// Fails if the text takes longer than this, or too much memory for its size.
pub fn arrange_within(most: Duration, fragments: [Fragment], spans: [Span]) -> Layout {
  limits = tasks.Limits { cpu: :total(most), memory: bytes_per_fragment * fragments.size }
  tasks.isolated(limits, f: () => outlines.arrange(fragments, spans))
}
