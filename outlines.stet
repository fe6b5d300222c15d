// Makes room for padded outlines around nested spans of running text, and gives each a stepped
// shape that follows its lines.

pub module

must only panic explicitly
must terminate

import ./src/across
import ./src/down
import ./src/enclose
import ./src/geometry
import ./src/listing
import ./src/room
import ./src/text
import ./src/tree

part src/proofs/arrange

pub type Point = geometry.Point
pub type Rect = geometry.Rect
pub type Polygon = geometry.Polygon
pub type Fragment = text.Fragment
pub type BadFragment = text.BadFragment
pub type FragmentProblem = text.FragmentProblem
pub type Span = tree.Span
pub type BadSpan = tree.BadSpan
pub type SpanProblem = tree.SpanProblem
pub type Outline = enclose.Outline
pub type Entry = listing.Entry  // Only claims use this.

pub data Layout {
  // The caller's fragments, in the same order, at their new positions.
  fragments: List<Fragment>,
  // One for each span, in the order they were given, with each parent before its children. That's
  // also the order to paint them in.
  outlines: List<Outline>,
}

// The smallest rectangle around all the fragments and outlines, or none if there's no text.
// Outlines hang past the edges of the text, so it can start above it or to its left.
pub fn Layout.bounds(self) -> Rect? {
  claim (result is none) == @fragments.is_empty()
  claim if result is some(bounds) { @is_within(bounds) }
  claim every other: Rect {
    if result is some(bounds) and @is_within(other) {
      other.has(bounds.left, bounds.top, bounds.right, bounds.bottom)
    }
  }

  var bounds = (try @fragments.first()).box()
  for fragment in @fragments { bounds = bounds.enclosing(fragment.box()) }
  for outline in @outlines {
    for polygon in outline.polygons {
      for corner in polygon.corners {
        bounds = bounds.enclosing(Rect {
          left: corner.x,
          top: corner.y,
          right: corner.x,
          bottom: corner.y,
        })
      }
    }
  }

  bounds
}

pub spec fn Layout.is_within(self, bounds: Rect) -> Bool {
  (every f in @fragments { bounds.has(f.x, f.y, f.x + f.width, f.y + f.height) })
    and every outline in @outlines {
      every polygon in outline.polygons {
        every corner in polygon.corners { bounds.has(corner.x, corner.y, corner.x, corner.y) }
      }
    }
}

// Makes room for the spans' outlines, and traces them. The fragments have to be in reading order.
//
// A step in an outline that's narrower or shallower than min_step is filled in, if there's room for
// that without moving anything. The default is the median height of the fragments that have some
// height, and 0 keeps every step.
pub fn arrange(fragments: [Fragment], spans: [Span], min_step: Size? = none) -> Layout
    fails BadFragment | BadSpan {
  spec list = listing.listed(spans, fragments.size)
  spec is_good_text = text.are_good(fragments, fragments.size)
  claim never panics
  claim if succeeds { keeps_lines(fragments, result.fragments) }
  claim if succeeds and every span in spans { span.is_unpadded() } { result.fragments == fragments }

  // An aligned fragment gets the x that the one it names ends up with, unless nothing may move.
  claim if succeeds and any span in spans { not span.is_unpadded() } {
    every i in 0..fragments.size { text.is_lined_up(result.fragments, i) }
  }

  // With padding or without, making room never undoes what the caller had lined up.
  claim if succeeds {
    every i in 0..fragments.size {
      if text.is_lined_up(fragments, i) { text.is_lined_up(result.fragments, i) }
    }
  }

  // No fragment ends up on top of another, or out of reading order.
  claim if succeeds { text.is_in_order(result.fragments) }

  // A space on a line only widens to what the outlines that end or begin in it need.
  claim if succeeds { room.has_exact_spaces(list, fragments, result.fragments) }

  // There's room for the outlines between the lines, and no line moves further than that takes.
  claim if succeeds { room.has_room_between_lines(list, result.fragments) }
  claim if succeeds {
    room.has_least_room_between_lines(list, fragments, result.fragments)
  }

  // Each outline contains its own fragments and its children's outlines, with its padding, or with
  // a child's margin if that's more.
  claim if succeeds { enclose.matches_spans(result.outlines, list) }
  claim if succeeds {
    enclose.pads_own_fragments(result.outlines, list, result.fragments)
      and enclose.pads_children(result.outlines, list)
  }

  // It keeps its margin from its siblings' outlines and from any fragment outside its span, and so
  // overlaps neither.
  claim if succeeds { enclose.keeps_siblings_apart(result.outlines, list) }
  claim if succeeds {
    enclose.avoids_other_text(result.outlines, list, result.fragments)
  }

  // Each polygon runs clockwise, turns a right angle at each corner, and never touches itself.
  claim if succeeds {
    every outline in result.outlines { outline.is_roundable() }
  }

  // Only bad input is refused, and a fragment or a span that's blamed does have that problem.
  claim (fails BadFragment) == not is_good_text
  claim if fails BadFragment { index, problem } {
    text.is_first_bad(fragments, index) and text.has_problem(fragments, index, problem)
  }

  claim (fails BadSpan) == (is_good_text and not listing.is_valid(list))
  claim if fails BadSpan { index, problem } { listing.has_problem(list, index + 1, problem) }

  text.check_order(fragments)
  nesting = tree.flatten(spans, fragments.size)
  moved = with_room(fragments, nesting)
  proof listing.unpadded_spans_are_listed(spans, fragments.size)
  proof if every span in spans { span.is_unpadded() } {
    nothing_moves(list, fragments, moved, fragments.size)
  }

  outlines = enclose.outlines_of(moved, nesting, min_step else text.typical_height(fragments))
  Layout { outlines, fragments: moved }
}

fn with_room(fragments: [Fragment], nesting: tree.Tree) -> List<Fragment> {
  proved require nesting.has_nodes(fragments.size)
    and nesting.has_levels(fragments.size)
    and text.is_well_formed(fragments)
    and text.are_good(fragments, fragments.size)
  claim is_spaced(nesting.list, fragments, result)
  claim text.is_in_order(result) and room.has_room(nesting.list, result)

  widened = across.spread(fragments, nesting)
  proof order_is_kept(fragments, widened)
  down.spread(widened, nesting)
}

// Whether every fragment keeps its line and its size, each line moves as a whole and keeps its
// indentation unless it's aligned, and no space between fragments or lines gets narrower.
pub spec fn keeps_lines(given: [Fragment], moved: [Fragment]) -> Bool {
  moved.size == given.size and every i in 0..given.size {
    moved[i] == Fragment { ..given[i], x: moved[i].x, y: moved[i].y }
      and if i == 0 {
        moved[i] == given[i]
      } else if given[i - 1].line == given[i].line {
        moved[i].x - moved[i - 1].x >= given[i].x - given[i - 1].x
          and moved[i].y - moved[i - 1].y == given[i].y - given[i - 1].y
      } else {
        (given[i].aligned_with is not none or moved[i].x == given[i].x)
          and moved[i].y - moved[i - 1].y >= given[i].y - given[i - 1].y
      }
  }
}
