// A tight shape goes no further than its pieces of text do, with their padding. There's room
// between those, so siblings' shapes are stacked in reading order.
part of tight

// The thickness that's outside a span's outline.
spec fn thickness_outside(list: [Entry], at: Int) -> Int {
  if 0 <= at < list.size { listing.thickness_inside(list, at) - list[at].padding } else { 0 }
}

// How far a piece reaches in a column, with the thickness around it apart from what's outside.
spec fn piece_reach(
  list: [Entry],
  fragments: [Fragment],
  piece: Int,
  outside: Int,
  side: Side,
  x: Int,
) -> Int? {
  if not room.is_piece(fragments, piece) { return none }
  area = room.area_of(fragments, piece)
  padding = listing.thickness_around(list, room.first_of(piece), room.last_of(piece)) - outside
  if not (area.left - padding <= x < area.right + padding) { return none }
  some(padding + if side is :top { -area.top } else { area.bottom })
}

// Whether some piece of a span goes at least this far.
spec fn is_needed(
  list: [Entry],
  fragments: [Fragment],
  at: Int,
  side: Side,
  x: Int,
  reach: Int?,
) -> Bool {
  opaque

  claim if reach is none { result }

  reach is none
    or 0 <= at < list.size and any piece in 2 * list[at].start..2 * list[at].end - 1 {
      is_at_least(piece_reach(list, fragments, piece, thickness_outside(list, at), side, x), reach)
    }
}

spec fn is_piece_in(list: [Entry], fragments: [Fragment], at: Int, box: Rect) -> Bool {
  opaque
  0 <= at < list.size and any piece in 2 * list[at].start..2 * list[at].end - 1 {
    room.is_piece(fragments, piece) and room.area_of(fragments, piece).is_box(box)
  }
}

pub spec fn is_tight(shape: Shape, list: [Entry], fragments: [Fragment], at: Int) -> Bool {
  opaque
  every side: Side, x: Int {
    is_needed(list, fragments, at, side, x, shape.reach_at(side, x))
  }
}

proof fn box_is_needed(
  list: [Entry],
  fragments: [Fragment],
  at: Int,
  box: Rect,
  side: Side,
  x: Int,
) {
  require listing.is_tree(list), 1 <= at < list.size, is_piece_in(list, fragments, at, box)

  spec reach = box_reach(box, list[at].padding, side, x)
  claim is_needed(list, fragments, at, side, x, reach)

  prove every piece in 2 * list[at].start..2 * list[at].end - 1 {
    if room.is_piece(fragments, piece) and room.area_of(fragments, piece).is_box(box) {
      is_needed(list, fragments, at, side, x, reach)
    }
  } by {
    listing.level_inside(list, at, room.first_of(piece), room.last_of(piece))
  }
}

proof fn piece_keeps_tight(
  before: Shape,
  after: Shape,
  list: [Entry],
  fragments: [Fragment],
  at: Int,
  piece: Int,
  box: Rect,
) {
  require listing.is_tree(list), 1 <= at < list.size, is_tight(before, list, fragments, at)
  require 2 * list[at].start <= piece < 2 * list[at].end - 1,
    room.is_piece(fragments, piece),
    room.area_of(fragments, piece).is_box(box)
  require every side: Side, x: Int {
    after.reach_at(side, x) == before.reach_at(side, x)
      or after.reach_at(side, x) == box_reach(box, list[at].padding, side, x)
  }

  claim is_tight(after, list, fragments, at)

  prove every side: Side, x: Int {
    is_needed(list, fragments, at, side, x, after.reach_at(side, x))
  } by {
    box_is_needed(list, fragments, at, box, side, x)
  }
}

proof fn child_is_needed(
  list: [Entry],
  fragments: [Fragment],
  at: Int,
  child: Int,
  side: Side,
  near: Int,
  x: Int,
  reach: Int,
) {
  require listing.is_tree(list), at > 0, is_child(list, child, at)

  spec padding = max(list[at].padding, list[child].margin)

  require is_needed(list, fragments, child, side, near, reach), x - padding <= near <= x + padding

  claim is_needed(list, fragments, at, side, x, reach + padding)
}

pub proof fn child_keeps_tight(
  before: Shape,
  after: Shape,
  inner: Shape,
  list: [Entry],
  fragments: [Fragment],
  at: Int,
  child: Int,
) {
  require listing.is_tree(list), at > 0, is_child(list, child, at)
  require is_tight(before, list, fragments, at), is_tight(inner, list, fragments, child)

  spec padding = max(list[at].padding, list[child].margin)

  require adds_no_more(before, inner, padding, after)

  claim is_tight(after, list, fragments, at)

  prove every side: Side, x: Int {
    is_needed(list, fragments, at, side, x, after.reach_at(side, x))
  } by {
    prove every near in x - padding..x + padding + 1 {
      if edge.reach_at(inner.steps(side), near) is some(reach) {
        is_needed(list, fragments, at, side, x, reach + padding)
      }
    } by {
      if inner.reach_at(side, near) is some(found) {
        child_is_needed(list, fragments, at, child, side, near, x, found)
      }
    }
  }
}

// The thickness that's outside an item, or its outline.
spec fn thickness_outside_item(list: [Entry], at: Int, item: Item) -> Int {
  listing.thickness_inside(list, at) + item.entry(list).overhang
}

proof fn pieces_keep_apart(
  list: [Entry],
  fragments: [Fragment],
  at: Int,
  earlier: Item,
  later: Item,
  upper: Int,
  lower: Int,
  x: Int,
  near: Int,
) {
  require room.has_room(list, fragments), are_in_turn(list, at, earlier, later)
  require 2 * earlier.first(list) <= upper < 2 * earlier.end(list) - 1,
    2 * later.first(list) <= lower < 2 * later.end(list) - 1

  spec margin = margin_between(list, earlier, later)

  require x - margin <= near <= x + margin

  claim not are_within(
    piece_reach(list, fragments, upper, thickness_outside_item(list, at, earlier), :bottom, x),
    piece_reach(list, fragments, lower, thickness_outside_item(list, at, later), :top, near),
    margin,
  )

  if not (room.is_piece(fragments, upper) and room.is_piece(fragments, lower)) { return }
  (a, b) = (room.first_of(upper), room.last_of(upper))
  (c, d) = (room.first_of(lower), room.last_of(lower))
  room.fragments_are_in_order(fragments, b, c)
  if fragments[b].line == fragments[c].line {
    tree.items_are_outermost(list, at, earlier, later, b, c)
    room.room_along_line(list, fragments, b, c)
    listing.longer_is_outer(list, a, b, b, b)
    listing.longer_is_outer(list, c, c, c, d)
  } else {
    tree.items_are_outermost(list, at, earlier, later, a, d)
    prove not room.is_shared_space(list, upper, upper, lower)

    prove not room.is_shared_space(list, lower, upper, lower)

    prove if room.is_in_the_way(list, fragments, upper, lower) {
      room.spare_height(list, fragments, upper, lower) >= 0
    }
  }
}

proof fn item_is_needed(
  shapes: [Shape],
  list: [Entry],
  fragments: [Fragment],
  at: Int,
  item: Item,
  side: Side,
  x: Int,
) {
  require listing.is_tree(list),
    item.is_in(list, at),
    shapes.size == list.size,
    Int.min_value() <= x <= Int.max_value()
  require every i in 1..shapes.size { is_tight(shapes[i], list, fragments, i) }

  spec reach = item_reach(shapes, fragments, item, side, x)
  claim reach is none or any piece in 2 * item.first(list)..2 * item.end(list) - 1 {
    is_at_least(
      piece_reach(list, fragments, piece, thickness_outside_item(list, at, item), side, x),
      reach,
    )
  }

  if item is :fragment(i) and 0 <= i < fragments.size { listing.level_of_owner(list, at, i, i) }
}

proof fn tight_shapes_are_stacked(shapes: [Shape], list: [Entry], fragments: [Fragment]) {
  require room.has_room(list, fragments), shapes.size == list.size
  require every i in 1..shapes.size { is_tight(shapes[i], list, fragments, i) }
  claim are_all_stacked(shapes, list, fragments)

  prove every at in 0..list.size, upper: Item, lower: Item {
    if are_in_turn(list, at, upper, lower) {
      are_stacked(shapes, fragments, upper, lower, margin_between(list, upper, lower))
    }
  } by {
    margin = margin_between(list, upper, lower)
    prove every x: Int, near: Int {
      if x - margin <= near <= x + margin {
        not are_within(
          item_reach(shapes, fragments, upper, :bottom, x),
          item_reach(shapes, fragments, lower, :top, near),
          margin,
        )
      }
    } by {
      item_is_needed(shapes, list, fragments, at, upper, :bottom, x)
      item_is_needed(shapes, list, fragments, at, lower, :top, near)
      prove every a in 2 * upper.first(list)..2 * upper.end(list) - 1 {
        every b in 2 * lower.first(list)..2 * lower.end(list) - 1 {
          not are_within(
            piece_reach(list, fragments, a, thickness_outside_item(list, at, upper), :bottom, x),
            piece_reach(list, fragments, b, thickness_outside_item(list, at, lower), :top, near),
            margin,
          )
        }
      } by {
        pieces_keep_apart(list, fragments, at, upper, lower, a, b, x, near)
      }
    }
  }
}

proof fn needed_reach_fits_bound(
  list: [Entry],
  fragments: [Fragment],
  at: Int,
  side: Side,
  x: Int,
  reach: Int,
) {
  require listing.is_tree(list),
    text.is_well_formed(fragments),
    1 <= at < list.size,
    is_needed(list, fragments, at, side, x, reach)
  claim overflow.fits_shape_bound(x, reach)

  prove listing.is_below_parent(list, at)
}

proof fn tight_shape_has_headroom(
  shape: Shape,
  list: [Entry],
  fragments: [Fragment],
  at: Int,
  side: Side,
) {
  require listing.is_tree(list),
    text.is_well_formed(fragments),
    1 <= at < list.size,
    is_tight(shape, list, fragments, at)
  claim has_headroom(shape.steps(side))

  prove every x: Int {
    if edge.reach_at(shape.steps(side), x) is some(reach) { overflow.fits_shape_bound(x, reach) }
  } by {
    if shape.reach_at(side, x) is some(found) {
      needed_reach_fits_bound(list, fragments, at, side, x, found)
    }
  }
}
