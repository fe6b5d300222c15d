part of enclose

spec fn traces(outline: Outline, traced: Shape) -> Bool {
  opaque
  every x: Int, y: Int { outline.has(x, y) == traced.has(x, y) }
}

spec fn trace_all(outlines: [Outline], shapes: [Shape]) -> Bool {
  shapes.size == outlines.size + 1
    and every i in 0..outlines.size { traces(outlines[i], shapes[i + 1]) }
}

proof fn outline_has_fragment(
  outline: Outline,
  shapes: [Shape],
  list: [Entry],
  fragments: [Fragment],
  at: Int,
  i: Int,
) {
  require shape.hold_their_spans(shapes, list, fragments),
    1 <= at < list.size,
    traces(outline, shapes[at])
  require 0 <= i < fragments.size, i <= Int.max_value(), listing.owns(list, at, i, i)

  spec (f, padding) = (fragments[i], list[at].padding)
  claim outline.has_fragment(f, padding)

  prove shapes[at].holds_item(:fragment(i), padding, shapes, fragments)
}

proof fn outline_has_child(
  outer: Outline,
  inner: Outline,
  shapes: [Shape],
  list: [Entry],
  fragments: [Fragment],
  at: Int,
  child: Int,
) {
  require listing.is_tree(list),
    shape.hold_their_spans(shapes, list, fragments),
    at > 0,
    listing.is_child(list, child, at),
    child <= Int.max_value()
  require traces(outer, shapes[at]), traces(inner, shapes[child])

  spec padding = list[at].padding
  claim outer.has_outline(inner, padding)

  prove shapes[at].surrounds(shapes[child], padding) by {
    prove listing.fits_parent(list, child) and Item.node(child).is_in(list, at)
  }
}

proof fn outlines_hold_their_spans(
  outlines: [Outline],
  shapes: [Shape],
  list: [Entry],
  fragments: [Fragment],
) {
  require listing.is_tree(list),
    shape.hold_their_spans(shapes, list, fragments),
    trace_all(outlines, shapes)
  require list.size <= Int.max_value(), fragments.size <= Int.max_value()
  claim pads_own_fragments(outlines, list, fragments) and pads_children(outlines, list)

  prove every at in 1..list.size, i in 0..fragments.size {
    if listing.owns(list, at, i, i) {
      outlines[at - 1].has_fragment(fragments[i], list[at].padding)
    }
  } by {
    outline_has_fragment(outlines[at - 1], shapes, list, fragments, at, i)
  }

  prove every child in 1..list.size, parent in 1..child {
    if list[child].parent == parent {
      outlines[parent - 1].has_outline(outlines[child - 1], list[parent].padding)
    }
  } by {
    outline_has_child(
      outlines[parent - 1],
      outlines[child - 1],
      shapes,
      list,
      fragments,
      parent,
      child,
    )
  }
}

spec fn are_finished(shapes: [Shape], list: [Entry], fragments: [Fragment]) -> Bool {
  listing.is_tree(list)
    and list[0].end == fragments.size
    and shape.keep_the_rules(shapes, list, fragments)
    and list.size <= Int.max_value()
    and fragments.size <= Int.max_value()
}

proof fn parent_has_square(
  shapes: [Shape],
  list: [Entry],
  fragments: [Fragment],
  at: Int,
  child: Int,
  x: Int,
  y: Int,
) {
  require are_finished(shapes, list, fragments),
    at > 0,
    listing.is_child(list, child, at),
    shapes[child].has(x, y)
  claim shapes[at].has(x, y)

  prove listing.fits_parent(list, at)
    and listing.fits_parent(list, child)
    and Item.node(child).is_in(list, at)
}

proof fn span_has_square(
  shapes: [Shape],
  list: [Entry],
  fragments: [Fragment],
  at: Int,
  i: Int,
  x: Int,
  y: Int,
) {
  require are_finished(shapes, list, fragments),
    1 <= at < list.size,
    0 <= i < fragments.size,
    list[at].holds(i, i),
    fragments[i].has(x, y)
  decreases list.size - at
  claim shapes[at].has(x, y)

  if list.find_where(entry => entry.parent == at and entry.holds(i, i)) is some(child) {
    span_has_square(shapes, list, fragments, child, i, x, y)
    parent_has_square(shapes, list, fragments, at, child, x, y)
  } else {
    prove listing.fits_parent(list, at) and Item.fragment(i).is_in(list, at)
    unfold shape.holds_span(shapes[at], shapes, list, fragments, at)
  }
}

spec fn item_has(shapes: [Shape], fragments: [Fragment], item: Item, x: Int, y: Int) -> Bool {
  shape.is_at_least(shape.item_reach(shapes, fragments, item, :top, x), -y)
    and shape.is_at_least(shape.item_reach(shapes, fragments, item, :bottom, x), y + 1)
}

proof fn items_keep_apart(
  shapes: [Shape],
  list: [Entry],
  fragments: [Fragment],
  at: Int,
  a: Item,
  b: Item,
  x: Int,
  y: Int,
) {
  require are_finished(shapes, list, fragments),
    a.is_in(list, at),
    b.is_in(list, at),
    a != b,
    Int.min_value() <= x <= Int.max_value()
  claim not (item_has(shapes, fragments, a, x, y) and item_has(shapes, fragments, b, x, y))
}

proof fn siblings_keep_apart(
  shapes: [Shape],
  list: [Entry],
  fragments: [Fragment],
  a: Int,
  b: Int,
  x: Int,
  y: Int,
) {
  require are_finished(shapes, list, fragments),
    listing.are_siblings(list, a, b),
    Int.min_value() <= x <= Int.max_value()
  claim not (shapes[a].has(x, y) and shapes[b].has(x, y))

  items_keep_apart(shapes, list, fragments, list[a].parent, :node(a), :node(b), x, y)
}

proof fn only_own_text(
  shapes: [Shape],
  list: [Entry],
  fragments: [Fragment],
  at: Int,
  i: Int,
  x: Int,
  y: Int,
) {
  require are_finished(shapes, list, fragments), 1 <= at < list.size, 0 <= i < fragments.size
  require shapes[at].has(x, y), fragments[i].has(x, y), Int.min_value() <= x <= Int.max_value()
  decreases at
  claim list[at].holds(i, i)

  parent = list[at].parent
  if parent > 0 {
    parent_has_square(shapes, list, fragments, parent, at, x, y)
    only_own_text(shapes, list, fragments, parent, i, x, y)
  }

  if list.find_where(entry => entry.parent == parent and entry.holds(i, i)) is some(other) {
    span_has_square(shapes, list, fragments, other, i, x, y)
    if other != at {
      siblings_keep_apart(shapes, list, fragments, at, other, x, y)
    }
  } else {
    items_keep_apart(shapes, list, fragments, parent, :node(at), :fragment(i), x, y)
  }
}

proof fn outlines_keep_apart(
  outlines: [Outline],
  shapes: [Shape],
  list: [Entry],
  fragments: [Fragment],
) {
  require are_finished(shapes, list, fragments), trace_all(outlines, shapes)
  claim keeps_siblings_apart(outlines, list) and avoids_other_text(outlines, list, fragments)

  prove every a in 1..list.size, b in 1..list.size, x: Int, y: Int {
    if listing.are_siblings(list, a, b) {
      not (outlines[a - 1].has(x, y) and outlines[b - 1].has(x, y))
    }
  } by {
    siblings_keep_apart(shapes, list, fragments, a, b, x, y)
  }

  prove every at in 1..list.size, i in 0..fragments.size, x: Int, y: Int {
    if outlines[at - 1].has(x, y) and fragments[i].has(x, y) { list[at].holds(i, i) }
  } by {
    only_own_text(shapes, list, fragments, at, i, x, y)
  }
}
