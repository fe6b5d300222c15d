part of enclose

spec fn traces(outline: Outline, traced: Shape) -> Bool {
  opaque
  every x: Int, y: Int { outline.has(x, y) == traced.has(x, y) }
}

spec fn trace_all(outlines: [Outline], shapes: [Shape]) -> Bool {
  shapes.size == outlines.size + 1
    and every i in 0..outlines.size { traces(outlines[i], shapes[i + 1]) }
}

proof fn outline_has_square(outline: Outline, traced: Shape, x: Int, y: Int) {
  require traces(outline, traced), traced.has(x, y)
  claim outline.has(x, y)

  unfold traces(outline, traced)
}

proof fn outline_has_fragment(
  outline: Outline,
  shapes: [Shape],
  list: [Entry],
  fragments: [Fragment],
  at: Int,
  i: Int,
) {
  require shape.hold_their_spans(shapes, list, fragments),
    1 <= at < list.size,
    traces(outline, shapes[at])
  require 0 <= i < fragments.size, i <= Int.max_value(), listing.owns(list, at, i, i)

  spec (f, padding) = (fragments[i], list[at].padding)
  claim outline.has_fragment(f, padding)

  prove shapes[at].holds_item(:fragment(i), padding, shapes, fragments) by {
    prove Item.fragment(i).is_in(list, at)
    unfold shape.holds_span(shapes[at], shapes, list, fragments, at)
  }

  unfold shapes[at].holds_item(:fragment(i), padding, shapes, fragments)
  prove every x in f.x - padding..f.x + f.width + padding {
    every y in f.y - padding..f.y + f.height + padding { outline.has(x, y) }
  } by {
    outline_has_square(outline, shapes[at], x, y)
  }
}

proof fn outline_has_child(
  outer: Outline,
  inner: Outline,
  shapes: [Shape],
  list: [Entry],
  fragments: [Fragment],
  at: Int,
  child: Int,
) {
  require listing.is_tree(list),
    shape.hold_their_spans(shapes, list, fragments),
    at > 0,
    listing.is_child(list, child, at),
    child <= Int.max_value()
  require traces(outer, shapes[at]), traces(inner, shapes[child])

  spec padding = list[at].padding
  claim outer.has_outline(inner, padding)

  prove shapes[at].surrounds(shapes[child], padding) by {
    prove listing.fits_parent(list, child) and Item.node(child).is_in(list, at)
    unfold shape.holds_span(shapes[at], shapes, list, fragments, at)
    unfold shapes[at].holds_item(:node(child), padding, shapes, fragments)
  }

  prove every x: Int, y: Int {
    if inner.has(x, y) {
      every near_x in x - padding..x + padding + 1 {
        every near_y in y - padding..y + padding + 1 { outer.has(near_x, near_y) }
      }
    }
  } by {
    prove shapes[child].has(x, y) by { unfold traces(inner, shapes[child]) }
    prove every near_x in x - padding..x + padding + 1 {
      every near_y in y - padding..y + padding + 1 { outer.has(near_x, near_y) }
    } by {
      outline_has_square(outer, shapes[at], near_x, near_y)
    }
  }
}

proof fn outlines_hold_their_spans(
  outlines: [Outline],
  shapes: [Shape],
  list: [Entry],
  fragments: [Fragment],
) {
  require listing.is_tree(list),
    shape.hold_their_spans(shapes, list, fragments),
    trace_all(outlines, shapes)
  require list.size <= Int.max_value(), fragments.size <= Int.max_value()
  claim pads_own_fragments(outlines, list, fragments) and pads_children(outlines, list)

  prove every at in 1..list.size, i in 0..fragments.size {
    if listing.owns(list, at, i, i) {
      outlines[at - 1].has_fragment(fragments[i], list[at].padding)
    }
  } by {
    outline_has_fragment(outlines[at - 1], shapes, list, fragments, at, i)
  }

  prove every child in 1..list.size, parent in 1..child {
    if list[child].parent == parent {
      outlines[parent - 1].has_outline(outlines[child - 1], list[parent].padding)
    }
  } by {
    outline_has_child(
      outlines[parent - 1],
      outlines[child - 1],
      shapes,
      list,
      fragments,
      parent,
      child,
    )
  }
}
