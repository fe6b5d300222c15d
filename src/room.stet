// The words that claims use for the room between pieces of text. None of this runs.
import ./geometry { Rect }
import ./listing { Entry, depth_around, thickness_around }
import ./text { Fragment }

part proofs/room

// The thickness of the spans that end or begin just before a fragment.
pub spec fn thickness_between(list: [Entry], i: Int) -> Int {
  opaque
  list.sum(entry => if entry.end == i or entry.start == i { entry.thickness() } else { 0 })
}

// Of the spans that part two fragments, the outermost on each side has no parent's outline to push
// out. So those two leave out their overhangs, and share the larger of their margins.
pub spec fn margin_adjustment(list: [Entry], first: Int, last: Int) -> Int {
  (a, b) = (listing.outermost(list, first, last), listing.outermost(list, last, first))
  max(a.margin, b.margin) - a.overhang - b.overhang
}

// The room for the outlines that end or begin just before a fragment, and the margin between them.
pub spec fn room_before(list: [Entry], i: Int) -> Int {
  thickness_between(list, i) + margin_adjustment(list, i - 1, i)
}

// The width of the space before a fragment.
pub spec fn space_before(fragments: [Fragment], i: Int) -> Int {
  require 1 <= i < fragments.size

  fragments[i].x - fragments[i - 1].x - fragments[i - 1].width
}

// Whether each space on a line is as wide as it was, or else just as wide as its outlines need.
pub spec fn has_exact_spaces(list: [Entry], given: [Fragment], moved: [Fragment]) -> Bool {
  moved.size == given.size and every i in 1..given.size {
    given[i - 1].line != given[i].line
      or space_before(moved, i) == max(space_before(given, i), room_before(list, i))
  }
}

// The pieces of a text are its fragments and the spaces between neighbors on a line. Piece 2 * i is
// fragment i, and piece 2 * i - 1 is the space before it, unless it starts a line.
pub spec fn is_piece(fragments: [Fragment], piece: Int) -> Bool {
  0 <= piece < 2 * fragments.size - 1
    and fragments[first_of(piece)].line == fragments[last_of(piece)].line
}

// The fragments on either side of a space. For a fragment, both are itself.
pub spec fn first_of(piece: Int) -> Int { piece / 2 }
pub spec fn last_of(piece: Int) -> Int { (piece + 1) / 2 }

pub spec data Area { left: Int, top: Int, right: Int, bottom: Int }

// A space is as tall as the heights that its neighbors share. If they share none, it reaches from
// the top of one to the bottom of the other.
pub spec fn area_of(fragments: [Fragment], piece: Int) -> Area {
  opaque

  require 0 <= piece < 2 * fragments.size - 1

  a = fragments[first_of(piece)]
  b = fragments[last_of(piece)]
  if piece % 2 == 0 {
    return Area { left: a.x, top: a.y, right: a.x + a.width, bottom: a.y + a.height }
  }

  shared = Area {
    left: a.x + a.width,
    top: max(a.y, b.y),
    right: b.x,
    bottom: min(a.y + a.height, b.y + b.height),
  }

  if shared.top < shared.bottom { return shared }
  Area { ..shared, top: min(a.y, b.y), bottom: max(a.y + a.height, b.y + b.height) }
}

// The room for the outlines that are around one of two pieces and not the other, and the margin
// between them.
pub spec fn room_between(list: [Entry], earlier: Int, later: Int) -> Int {
  thickness_around(list, first_of(earlier), last_of(earlier))
    + thickness_around(list, first_of(later), last_of(later))
    - 2 * thickness_around(list, first_of(earlier), last_of(later))
    + margin_adjustment(list, first_of(earlier), last_of(later))
}

// Whether a piece is a space whose spans all hold two pieces. Their outlines may reach into it.
pub spec fn is_shared_space(list: [Entry], piece: Int, earlier: Int, later: Int) -> Bool {
  piece % 2 == 1
    and depth_around(list, first_of(piece), last_of(piece))
      == depth_around(list, first_of(earlier), last_of(later))
}

// Whether a piece is on an earlier line than another, and is too near it from side to side for the
// outlines around them to pass each other.
pub spec fn is_in_the_way(list: [Entry], fragments: [Fragment], upper: Int, lower: Int) -> Bool {
  opaque

  claim if result { is_piece(fragments, upper) and is_piece(fragments, lower) }

  is_piece(fragments, upper)
    and is_piece(fragments, lower)
    and fragments[first_of(upper)].line < fragments[first_of(lower)].line
    and not is_shared_space(list, upper, upper, lower)
    and not is_shared_space(list, lower, upper, lower)
    and area_of(fragments, lower).left
      < area_of(fragments, upper).right + room_between(list, upper, lower)
    and area_of(fragments, upper).left
      < area_of(fragments, lower).right + room_between(list, upper, lower)
}

// The height between two pieces that their outlines don't need.
pub spec fn spare_height(list: [Entry], fragments: [Fragment], upper: Int, lower: Int) -> Int {
  opaque

  require is_piece(fragments, upper) and is_piece(fragments, lower)

  area_of(fragments, lower).top
    - area_of(fragments, upper).bottom
    - room_between(list, upper, lower)
}

pub spec fn has_room_between_lines(list: [Entry], fragments: [Fragment]) -> Bool {
  every lower in 0..2 * fragments.size {
    every upper in 0..2 * fragments.size {
      if is_in_the_way(list, fragments, upper, lower) {
        spare_height(list, fragments, upper, lower) >= 0
      }
    }
  }
}

// Whether a line only moves further down than the one before if it has no height to spare.
pub spec fn has_least_room_between_lines(
  list: [Entry],
  given: [Fragment],
  moved: [Fragment],
) -> Bool {
  moved.size == given.size and every i in 1..given.size {
    moved[i].y - given[i].y == moved[i - 1].y - given[i - 1].y
      or is_pressed(list, moved, moved[i].line)
  }
}

// Whether some piece on a line has no height to spare from one that's in its way.
pub spec fn is_pressed(list: [Entry], fragments: [Fragment], line: Int) -> Bool {
  any lower in 0..2 * fragments.size {
    any upper in 0..2 * fragments.size {
      is_in_the_way(list, fragments, upper, lower)
        and fragments[first_of(lower)].line == line
        and spare_height(list, fragments, upper, lower) == 0
    }
  }
}

pub spec fn Area.is_box(self, box: Rect) -> Bool {
  @left == box.left and @top == box.top and @right == box.right and @bottom == box.bottom
}
