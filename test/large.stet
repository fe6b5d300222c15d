// What the scripts share for making large texts, and for arranging them within limits.
import outlines { Fragment, Layout, Span }
import tasks

// This is several times what any of the texts needs.
const bytes_per_fragment = 4000

// Turns a text over from left to right.
fn mirrored(fragments: [Fragment]) -> List<Fragment> {
  fragments.map(f => Fragment { ..f, x: -f.x - f.width }).reversed().sorted_by(f => f.line)
}

fn upside_down(fragments: [Fragment]) -> List<Fragment> {
  fragments.map(f => Fragment { ..f, line: -f.line, y: -f.y - f.height }).sorted_by(f => f.line)
}

// Returns a text with no alignments, and its three mirror images.
pub fn images_of(fragments: [Fragment]) -> List<List<Fragment>> {
  [copy fragments, mirrored(fragments), upside_down(fragments), upside_down(mirrored(fragments))]
}

// Fails if the text takes longer than this, or too much memory for its size.
pub fn arrange_within(most: Duration, fragments: [Fragment], spans: [Span]) -> Layout {
  limits = tasks.Limits { cpu: :total(most), memory: bytes_per_fragment * fragments.size }
  tasks.isolated(limits, f: () => outlines.arrange(fragments, spans))
}
