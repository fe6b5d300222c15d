// Draws an outline around each span, once there's room for them all.
import ./geometry { Point, Polygon }
import ./heirs { Sharing }
import ./listing { Entry }
import ./room
import ./shape { Shape }
import ./simplify
import ./text { Fragment }
import ./tight { tight_shapes }
import ./trace
import ./tree { Item, Tree }

part proofs/enclose

pub data Outline {
  start: Int,
  end: Int,
  depth: Int,  // This is 0 for a span with no parent.
  // Usually one. There are more if the span's lines aren't above each other, and none if the
  // span and its padding have no area.
  polygons: List<Polygon>,
}

pub fn outlines_of(
  fragments: [Fragment],
  nesting: Tree,
  min_step: Int,
  sharing: Sharing = :where_it_pays,
) -> List<Outline> {
  proved require nesting.has_nodes(fragments.size) and room.has_room(nesting.list, fragments)
  claim matches_spans(result, nesting.list)
  claim pads_own_fragments(result, nesting.list, fragments) and pads_children(result, nesting.list)
  claim keeps_siblings_apart(result, nesting.list)
    and avoids_other_text(result, nesting.list, fragments)
  claim every outline in result { outline.is_roundable() }

  tight = tight_shapes(fragments, nesting, sharing)
  shapes = simplify.simplify(tight, fragments, nesting, min_step)

  var outlines = List<Outline>()
  for at in 1..nesting.nodes.size {
    invariant outlines.size == at - 1

    // Each outline has just the unit squares of its shape, so it keeps the same rules.
    invariant every i in 0..outlines.size { traces(outlines[i], shapes[i + 1]) }

    node = nesting.nodes[at]
    polygons = trace.polygons(shapes[at])
    outlines.push(Outline {
      start: node.start,
      end: node.end,
      depth: node.level.depth - 1,
      polygons,
    })
  }

  proof outlines_hold_their_spans(outlines, shapes, nesting.list, fragments)
  proof outlines_keep_apart(outlines, shapes, nesting.list, fragments)
  outlines
}

// Whether the unit square whose top left corner is at x and y is inside an outline.
pub spec fn Outline.has(self, x: Int, y: Int) -> Bool { geometry.covers(@polygons, x, y) }

pub spec fn Outline.is_roundable(self) -> Bool {
  every polygon in @polygons { polygon.is_roundable() }
}

pub spec fn Outline.is_for(self, span: Entry) -> Bool {
  @start == span.start and @end == span.end and @depth == span.depth - 1
}

// The list starts with an entry for the whole text, which has no outline.
pub spec fn matches_spans(outlines: [Outline], list: [Entry]) -> Bool {
  list.size == outlines.size + 1 and every at in 1..list.size { outlines[at - 1].is_for(list[at]) }
}

pub spec fn pads_own_fragments(outlines: [Outline], list: [Entry], fragments: [Fragment]) -> Bool {
  list.size == outlines.size + 1 and every at in 1..list.size, i in 0..fragments.size {
    if listing.owns(list, at, i, i) {
      outlines[at - 1].has_fragment(fragments[i], list[at].padding)
    }
  }
}

pub spec fn Outline.has_fragment(self, f: Fragment, padding: Int) -> Bool {
  every x in f.x - padding..f.x + f.width + padding {
    every y in f.y - padding..f.y + f.height + padding { @has(x, y) }
  }
}

pub spec fn pads_children(outlines: [Outline], list: [Entry]) -> Bool {
  list.size == outlines.size + 1 and every child in 1..list.size, parent in 1..child {
    if list[child].parent == parent {
      outlines[parent - 1].has_outline(
        outlines[child - 1],
        max(list[parent].padding, list[child].margin),
      )
    }
  }
}

pub spec fn Outline.has_outline(self, inner: Outline, padding: Int) -> Bool {
  every x: Int, y: Int {
    if inner.has(x, y) {
      every near_x in x - padding..x + padding + 1 {
        every near_y in y - padding..y + padding + 1 { @has(near_x, near_y) }
      }
    }
  }
}

// Whether an outline has a unit square that's less than a margin from this one, both sideways and
// downward. With no margin, that's whether it has this one.
pub spec fn Outline.is_near(self, x: Int, y: Int, margin: Int) -> Bool {
  any own_x: Int, own_y: Int {
    @has(own_x, own_y) and (own_x - x).abs() <= margin and (own_y - y).abs() <= margin
  }
}

// This covers each pair in both orders, so they're apart by the larger of their margins.
pub spec fn keeps_siblings_apart(outlines: [Outline], list: [Entry]) -> Bool {
  list.size == outlines.size + 1 and every a in 1..list.size, b in 1..list.size {
    if listing.are_siblings(list, a, b) {
      every x: Int, y: Int {
        not (outlines[a - 1].is_near(x, y, list[a].margin) and outlines[b - 1].has(x, y))
      }
    }
  }
}

pub spec fn avoids_other_text(outlines: [Outline], list: [Entry], fragments: [Fragment]) -> Bool {
  list.size == outlines.size + 1 and every at in 1..list.size, i in 0..fragments.size {
    list[at].holds(i, i) or every x: Int, y: Int {
      not (outlines[at - 1].is_near(x, y, list[at].margin) and fragments[i].has(x, y))
    }
  }
}
