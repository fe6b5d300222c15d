// Makes room for padded outlines around nested spans of running text, and gives each a stepped
// shape that follows its lines.

pub module

import ./src/across
import ./src/down
import ./src/geometry
import ./src/shape
import ./src/simplify
import ./src/text
import ./src/trace
import ./src/tree

pub type Point = geometry.Point
pub type Rect = geometry.Rect
pub type Polygon = geometry.Polygon
pub type Fragment = text.Fragment
pub type BadFragment = text.BadFragment
pub type FragmentProblem = text.FragmentProblem
pub type Span = tree.Span
pub type BadSpan = tree.BadSpan
pub type SpanProblem = tree.SpanProblem

pub data Outline {
  start: Int,
  end: Int,
  depth: Int,  // This is 0 for a span with no parent.
  // Usually one. There are more if the span's lines aren't above each other, and none if its
  // fragments have no area and it has no padding.
  polygons: List<Polygon>,
}

pub data Layout {
  // The caller's fragments, in the same order, at their new positions.
  fragments: List<Fragment>,
  // One for each span, in the order they were given, with each parent before its children. That's
  // also the order to paint them in.
  outlines: List<Outline>,
}

// The smallest rectangle around all the fragments and outlines, or none if there's no text.
// Outlines hang into the margins, so it can start above or to the left of the text.
pub fn Layout.bounds(self) -> Rect? {
  var bounds = (try @fragments.first()).box()
  for fragment in @fragments { bounds = bounds.enclosing(fragment.box()) }
  for outline in @outlines {
    for polygon in outline.polygons {
      for corner in polygon.corners {
        bounds = bounds.enclosing(Rect {
          left: corner.x,
          top: corner.y,
          right: corner.x,
          bottom: corner.y,
        })
      }
    }
  }

  bounds
}

// Makes room for the spans' outlines, and traces them. The fragments have to be in reading order.
//
// A step in an outline that's narrower or shallower than min_step is filled in, if there's room for
// that without moving anything. The default is the fragments' median height, and 0 keeps every
// step.
pub fn arrange(fragments: [Fragment], spans: [Span], min_step: Size? = none) -> Layout
    fails BadFragment | BadSpan {
  text.check_order(fragments)
  nesting = tree.flatten(spans, fragments.size)
  moved = down.spread(across.spread(fragments, nesting), nesting)
  outlines = outlines_of(moved, nesting, min_step else text.typical_height(fragments))
  Layout { outlines, fragments: moved }
}

fn outlines_of(fragments: [Fragment], nesting: tree.Tree, min_step: Int) -> List<Outline> {
  var shapes = shape.tight_shapes(fragments, nesting)
  simplify.simplify(edit shapes, fragments, nesting, min_step)

  var outlines = List<Outline>()
  for at in 1..nesting.nodes.size {
    node = nesting.nodes[at]
    polygons = trace.polygons(shapes[at])
    outlines.push(Outline {
      start: node.start,
      end: node.end,
      depth: node.level.depth - 1,
      polygons,
    })
  }

  outlines
}
