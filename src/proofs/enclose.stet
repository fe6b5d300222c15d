part of enclose

spec fn traces(outline: Outline, traced: Shape) -> Bool {
  opaque
  every x: Int, y: Int { outline.has(x, y) == traced.has(x, y) }
}

spec fn trace_all(outlines: [Outline], shapes: [Shape]) -> Bool {
  shapes.size == outlines.size + 1
    and every i in 0..outlines.size { traces(outlines[i], shapes[i + 1]) }
}

proof fn outline_has_fragment(
  outline: Outline,
  shapes: [Shape],
  list: [Entry],
  fragments: [Fragment],
  at: Int,
  i: Int,
) {
  require listing.is_tree(list),
    shape.hold_their_spans(shapes, list, fragments),
    1 <= at < list.size,
    traces(outline, shapes[at])
  require 0 <= i < fragments.size, i <= Int.max_value(), listing.owns(list, at, i, i)

  spec (f, padding) = (fragments[i], list[at].padding)
  claim outline.has_fragment(f, padding)

  prove shapes[at].holds_item(:fragment(i), padding, shapes, fragments)
}

proof fn outline_has_child(
  outer: Outline,
  inner: Outline,
  shapes: [Shape],
  list: [Entry],
  fragments: [Fragment],
  at: Int,
  child: Int,
) {
  require listing.is_tree(list),
    shape.hold_their_spans(shapes, list, fragments),
    at > 0,
    listing.is_child(list, child, at),
    child <= Int.max_value()
  require traces(outer, shapes[at]), traces(inner, shapes[child])

  spec padding = max(list[at].padding, list[child].margin)
  claim outer.has_outline(inner, padding)

  prove shapes[at].surrounds(shapes[child], padding) by {
    prove listing.fits_parent(list, child) and Item.node(child).is_in(list, at)
  }
}

proof fn outlines_hold_their_spans(
  outlines: [Outline],
  shapes: [Shape],
  list: [Entry],
  fragments: [Fragment],
) {
  require listing.is_tree(list),
    shape.hold_their_spans(shapes, list, fragments),
    trace_all(outlines, shapes)
  require list.size <= Int.max_value(), fragments.size <= Int.max_value()
  claim pads_own_fragments(outlines, list, fragments) and pads_children(outlines, list)

  prove every at in 1..list.size, i in 0..fragments.size {
    if listing.owns(list, at, i, i) {
      outlines[at - 1].has_fragment(fragments[i], list[at].padding)
    }
  } by {
    outline_has_fragment(outlines[at - 1], shapes, list, fragments, at, i)
  }

  prove every child in 1..list.size, parent in 1..child {
    if list[child].parent == parent {
      outlines[parent - 1].has_outline(
        outlines[child - 1],
        max(list[parent].padding, list[child].margin),
      )
    }
  } by {
    outline_has_child(
      outlines[parent - 1],
      outlines[child - 1],
      shapes,
      list,
      fragments,
      parent,
      child,
    )
  }
}

spec fn are_finished(shapes: [Shape], list: [Entry], fragments: [Fragment]) -> Bool {
  listing.is_tree(list)
    and list[0].end == fragments.size
    and shape.keep_the_rules(shapes, list, fragments)
    and list.size <= Int.max_value()
    and fragments.size <= Int.max_value()
}

// Whether two unit squares are less than a margin apart, or are the same one.
spec fn are_near(a: Point, b: Point, margin: Int) -> Bool {
  (a.x - b.x).abs() <= margin and (a.y - b.y).abs() <= margin
}

proof fn parent_has_square(
  shapes: [Shape],
  list: [Entry],
  fragments: [Fragment],
  at: Int,
  child: Int,
  own: Point,
  near: Point,
) {
  require are_finished(shapes, list, fragments),
    at > 0,
    listing.is_child(list, child, at),
    shapes[child].has(own.x, own.y),
    are_near(own, near, list[child].margin)
  claim shapes[at].has(near.x, near.y)

  prove listing.fits_parent(list, at)
    and listing.fits_parent(list, child)
    and Item.node(child).is_in(list, at)
  prove shapes[at].surrounds(shapes[child], max(list[at].padding, list[child].margin))
}

proof fn span_has_square(
  shapes: [Shape],
  list: [Entry],
  fragments: [Fragment],
  at: Int,
  i: Int,
  square: Point,
) {
  require are_finished(shapes, list, fragments),
    1 <= at < list.size,
    0 <= i < fragments.size,
    list[at].holds(i, i),
    fragments[i].has(square.x, square.y)
  decreases list.size - at
  claim shapes[at].has(square.x, square.y)

  if list.find_where(entry => entry.parent == at and entry.holds(i, i)) is some(child) {
    span_has_square(shapes, list, fragments, child, i, square)
    parent_has_square(shapes, list, fragments, at, child, square, square)
  } else {
    prove listing.fits_parent(list, at) and Item.fragment(i).is_in(list, at)
    unfold shape.holds_span(shapes[at], shapes, list, fragments, at)
  }
}

spec fn item_has(shapes: [Shape], fragments: [Fragment], item: Item, square: Point) -> Bool {
  shape.is_at_least(shape.item_reach(shapes, fragments, item, :top, square.x), -square.y)
    and shape.is_at_least(
      shape.item_reach(shapes, fragments, item, :bottom, square.x),
      square.y + 1,
    )
}

proof fn items_keep_apart(
  shapes: [Shape],
  list: [Entry],
  fragments: [Fragment],
  at: Int,
  a: Item,
  b: Item,
  own: Point,
  near: Point,
) {
  require are_finished(shapes, list, fragments),
    a.is_in(list, at),
    b.is_in(list, at),
    a != b,
    are_near(own, near, a.entry(list).margin)
  claim not (item_has(shapes, fragments, a, own) and item_has(shapes, fragments, b, near))

  margin = shape.margin_between(list, a, b)
  if shape.are_in_turn(list, at, a, b) {
    prove shape.are_stacked(shapes, fragments, a, b, margin)
  } else {
    prove shape.are_stacked(shapes, fragments, b, a, margin)
  }
}

proof fn siblings_keep_apart(
  shapes: [Shape],
  list: [Entry],
  fragments: [Fragment],
  a: Int,
  b: Int,
  own: Point,
  near: Point,
) {
  require are_finished(shapes, list, fragments),
    listing.are_siblings(list, a, b),
    are_near(own, near, list[a].margin)
  claim not (shapes[a].has(own.x, own.y) and shapes[b].has(near.x, near.y))

  items_keep_apart(shapes, list, fragments, list[a].parent, :node(a), :node(b), own, near)
}

proof fn only_own_text(
  shapes: [Shape],
  list: [Entry],
  fragments: [Fragment],
  at: Int,
  i: Int,
  own: Point,
  near: Point,
) {
  require are_finished(shapes, list, fragments), 1 <= at < list.size, 0 <= i < fragments.size
  require shapes[at].has(own.x, own.y),
    fragments[i].has(near.x, near.y),
    are_near(own, near, list[at].margin)
  decreases at
  claim list[at].holds(i, i)

  parent = list[at].parent
  if parent > 0 {
    parent_has_square(shapes, list, fragments, parent, at, own, near)
    only_own_text(shapes, list, fragments, parent, i, near, near)
  }

  if list.find_where(entry => entry.parent == parent and entry.holds(i, i)) is some(other) {
    span_has_square(shapes, list, fragments, other, i, near)
    if other != at {
      siblings_keep_apart(shapes, list, fragments, at, other, own, near)
    }
  } else {
    items_keep_apart(shapes, list, fragments, parent, :node(at), :fragment(i), own, near)
  }
}

proof fn outlines_keep_apart(
  outlines: [Outline],
  shapes: [Shape],
  list: [Entry],
  fragments: [Fragment],
) {
  require are_finished(shapes, list, fragments), trace_all(outlines, shapes)
  claim keeps_siblings_apart(outlines, list) and avoids_other_text(outlines, list, fragments)

  prove every a in 1..list.size, b in 1..list.size, x: Int, y: Int, own_x: Int, own_y: Int {
    if listing.are_siblings(list, a, b)
        and (own_x - x).abs() <= list[a].margin
        and (own_y - y).abs() <= list[a].margin {
      not (outlines[a - 1].has(own_x, own_y) and outlines[b - 1].has(x, y))
    }
  } by {
    siblings_keep_apart(shapes, list, fragments, a, b, Point { x: own_x, y: own_y }, Point { x, y })
  }

  prove every at in 1..list.size, i in 0..fragments.size, x: Int, y: Int, own_x: Int, own_y: Int {
    if outlines[at - 1].has(own_x, own_y)
        and fragments[i].has(x, y)
        and (own_x - x).abs() <= list[at].margin
        and (own_y - y).abs() <= list[at].margin {
      list[at].holds(i, i)
    }
  } by {
    only_own_text(shapes, list, fragments, at, i, Point { x: own_x, y: own_y }, Point { x, y })
  }
}
