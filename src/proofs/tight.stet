// The tight shapes keep the rules, counting those that their parents have taken over.
part of tight

pub spec fn are_pieces(pieces: [Piece], fragments: [Fragment]) -> Bool {
  every piece in pieces {
    room.is_piece(fragments, piece.number)
      and room.area_of(fragments, piece.number).is_box(piece.box)
      and overflow.is_text_box(piece.box)
  }
}

// Whether the shapes from one of them on are tight.
pub spec fn are_ready(shapes: [Shape], list: [Entry], fragments: [Fragment], from: Int) -> Bool {
  shapes.size == list.size
    and from >= 0
    and (every i in 0..shapes.size { shapes[i].is_solid() })
    and every i in from..shapes.size { is_tight(shapes[i], list, fragments, i) }
}

// Whether each shape of the complete list is stored, or is an heir's, of a node from one of them
// on.
spec fn are_kept(
  shapes: [Shape],
  differences: Map<Int, Difference>,
  complete: [Shape],
  list: [Entry],
  fragments: [Fragment],
  from: Int,
) -> Bool {
  shapes.size == list.size
    and complete.size == list.size
    and (every i in 0..list.size {
      heirs.is_heir(differences, list, i) or identical(shapes[i], complete[i])
    })
    and every at: Int {
      if differences.get(at) is some(found) {
        at >= from and found.is_for(complete, list, fragments, at)
      }
    }
}

pub spec fn TightShapes.is_whole(self, list: [Entry], fragments: [Fragment]) -> Bool {
  are_kept(@shapes, @differences, @complete, list, fragments, 1)
}

proof fn shape_is_added(
  given: [Shape],
  noted: Map<Int, Difference>,
  before: [Shape],
  shapes: [Shape],
  differences: Map<Int, Difference>,
  list: [Entry],
  fragments: [Fragment],
  at: Int,
) {
  require listing.is_tree(list), 1 <= at < list.size, shapes.size == list.size
  require are_kept(given, noted, before, list, fragments, at + 1)
  require every i in at + 1..list.size { holds_span(before[i], before, list, fragments, i) }
  require holds_span(shapes[at], given, list, fragments, at)
  require every other: Int {
    other == at or identical(differences.get(other), noted.get(other))
  }

  require if differences.get(at) is some(found) {
    found.is_for(given.with_item_at(at, shapes[at]), list, fragments, at)
  }

  require every i in 0..list.size {
    i == at or heirs.is_heir(differences, list, i) or identical(shapes[i], given[i])
  }

  spec complete = before.with_item_at(at, shapes[at])
  claim every i in at..list.size { holds_span(complete[i], complete, list, fragments, i) }

  claim are_kept(shapes, differences, complete, list, fragments, at)

  prove every other: Int {
    if differences.get(other) is some(found) { found.is_for(complete, list, fragments, other) }
  } by {
    if differences.get(other) is some(found) {
      was = if other == at { given.with_item_at(at, shapes[at]) } else { before }
      heirs.difference_is_kept(found, was, complete, list, fragments, other)
    }
  }
}
