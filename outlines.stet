// Makes room for padded outlines around nested spans of running text.

pub module

import ./src/across
import ./src/down
import ./src/geometry
import ./src/text
import ./src/tree

pub type Point = geometry.Point
pub type Rect = geometry.Rect
pub type Fragment = text.Fragment
pub type BadFragment = text.BadFragment
pub type FragmentProblem = text.FragmentProblem
pub type Span = tree.Span
pub type BadSpan = tree.BadSpan
pub type SpanProblem = tree.SpanProblem

pub data Layout {
  // The caller's fragments, in the same order, at their new positions.
  fragments: List<Fragment>,
}

// Makes room for the spans' outlines. The fragments have to be in reading order.
pub fn arrange(fragments: [Fragment], spans: [Span]) -> Layout fails BadFragment | BadSpan {
  text.check_order(fragments)
  nesting = tree.flatten(spans, fragments.size)
  Layout { fragments: down.spread(across.spread(fragments, nesting), nesting) }
}
