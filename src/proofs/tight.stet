// The tight shapes keep the rules, counting those that their parents have taken over.
part of tight

spec fn are_pieces(pieces: [Piece], fragments: [Fragment]) -> Bool {
  every piece in pieces {
    room.is_piece(fragments, piece.number)
      and room.area_of(fragments, piece.number).is_box(piece.box)
      and overflow.is_text_box(piece.box)
  }
}

// Whether the shapes from one of them on are tight.
spec fn are_ready(shapes: [Shape], list: [Entry], fragments: [Fragment], from: Int) -> Bool {
  shapes.size == list.size
    and from >= 0
    and (every i in 0..shapes.size { shapes[i].is_solid() })
    and every i in from..shapes.size { is_tight(shapes[i], list, fragments, i) }
}

// Whether each shape of the complete list is stored, or is an heir's, of a node from one of them
// on.
spec fn are_kept(
  shapes: [Shape],
  differences: Map<Int, Difference>,
  complete: [Shape],
  list: [Entry],
  fragments: [Fragment],
  from: Int,
) -> Bool {
  shapes.size == list.size
    and complete.size == list.size
    and (every i in 0..list.size {
      heirs.is_heir(differences, list, i) or identical(shapes[i], complete[i])
    })
    and every at: Int {
      if differences.get(at) is some(found) {
        at >= from and found.is_for(complete, list, fragments, at)
      }
    }
}

pub spec fn TightShapes.is_whole(self, list: [Entry], fragments: [Fragment]) -> Bool {
  are_kept(@shapes, @differences, @complete, list, fragments, 1)
}

proof fn shape_is_taken_over(
  given: [Shape],
  without: [Shape],
  rest: Shape,
  whole: Shape,
  difference: Difference,
  items: [Item],
  list: [Entry],
  fragments: [Fragment],
  at: Int,
) {
  spec heir = difference.heir

  require listing.is_tree(list), heirs.can_inherit(list, at, heir), tree.are_items(items, list, at)
  require are_ready(given, list, fragments, at + 1), without.size == given.size
  require every i in 0..given.size { i == heir or identical(without[i], given[i]) }
  require rest.is_solid(),
    is_tight(rest, list, fragments, at),
    holds_span(rest, without, list, fragments, at)
  require given[heir].grows_to(whole),
    whole.surrounds(rest, 0),
    adds_no_more(given[heir], rest, 0, whole)
  require difference.has_patch_of(given[heir])
  require every x: Int {
    if rest.top.has_column(x) { difference.columns.has_column(x) }
  }

  require every item in items { difference.has_fragment(item, fragments) }

  claim is_tight(whole, list, fragments, at) and holds_span(whole, given, list, fragments, at)
  claim difference.is_for(given.with_item_at(at, whole), list, fragments, at)

  prove rest.grows_to(whole) and whole.surrounds(given[heir], 0)
  child_keeps_tight(rest, whole, given[heir], list, fragments, at, heir)
  prove every item: Item {
    if item.is_in(list, at) {
      whole.holds_item(item, item.standoff(list, at), given, fragments)
        and difference.has_fragment(item, fragments)
    }
  } by {
    every_item_is_listed(items, list, at, item)
    growing_keeps_item(rest, whole, item, item.standoff(list, at), without, fragments)
  }

  heirs.rest_has_items(
    difference,
    rest,
    without,
    given.with_item_at(at, whole),
    list,
    fragments,
    at,
  )
}

proof fn shape_is_added(
  given: [Shape],
  noted: Map<Int, Difference>,
  before: [Shape],
  shapes: [Shape],
  differences: Map<Int, Difference>,
  list: [Entry],
  fragments: [Fragment],
  at: Int,
) {
  require listing.is_tree(list), 1 <= at < list.size, shapes.size == list.size
  require are_kept(given, noted, before, list, fragments, at + 1)
  require every i in at + 1..list.size { holds_span(before[i], before, list, fragments, i) }
  require holds_span(shapes[at], given, list, fragments, at)
  require every other: Int {
    other == at or identical(differences.get(other), noted.get(other))
  }

  require if differences.get(at) is some(found) {
    found.is_for(given.with_item_at(at, shapes[at]), list, fragments, at)
  }

  require every i in 0..list.size {
    i == at or heirs.is_heir(differences, list, i) or identical(shapes[i], given[i])
  }

  spec complete = before.with_item_at(at, shapes[at])
  claim every i in at..list.size { holds_span(complete[i], complete, list, fragments, i) }

  claim are_kept(shapes, differences, complete, list, fragments, at)

  prove every other: Int {
    if differences.get(other) is some(found) { found.is_for(complete, list, fragments, other) }
  } by {
    if differences.get(other) is some(found) {
      was = if other == at { given.with_item_at(at, shapes[at]) } else { before }
      heirs.difference_is_kept(found, was, complete, list, fragments, other)
    }
  }
}
