part of room

pub proof fn thickness_between_neighbors(list: [Entry], i: Int) {
  require listing.is_tree(list)
  claim thickness_between(list, i)
    == thickness_around(list, i - 1, i - 1)
      + thickness_around(list, i, i)
      - 2 * thickness_around(list, i - 1, i)

  prove every at in 1..list.size { list[at].start < list[at].end }
}

// Lines never go back, and nor do the fragments on one.
pub proof fn fragments_are_in_order(fragments: [Fragment], i: Int, j: Int) {
  require text.is_well_formed(fragments), 0 <= i <= j < fragments.size
  decreases j - i
  claim fragments[i].line <= fragments[j].line
  claim fragments[i].fits_position_bound() and fragments[j].fits_position_bound()
  claim if i < j and fragments[i].line == fragments[j].line {
    fragments[i].x + fragments[i].width <= fragments[j].x
  }

  claim if fragments[i].line != fragments[j].line {
    fragments[i].y + fragments[i].height <= fragments[j].y
  }

  if i < j { fragments_are_in_order(fragments, i, j - 1) }
}

pub proof fn pieces_are_in_order(fragments: [Fragment], earlier: Int, later: Int) {
  require text.is_well_formed(fragments),
    is_piece(fragments, earlier),
    is_piece(fragments, later),
    earlier <= later

  spec a = area_of(fragments, earlier)
  spec b = area_of(fragments, later)
  claim a.left <= a.right and a.top <= a.bottom and b.left <= b.right and b.top <= b.bottom
  claim fragments[first_of(earlier)].line <= fragments[first_of(later)].line
  claim if fragments[first_of(earlier)].line == fragments[first_of(later)].line {
    earlier == later or a.right <= b.left
  } else {
    a.bottom <= b.top
  }
}

// What drawing the outlines relies on.
pub spec fn has_room(list: [Entry], fragments: [Fragment]) -> Bool {
  opaque

  claim if result {
    listing.is_tree(list) and list[0].end == fragments.size and text.is_well_formed(fragments)
  }

  listing.is_tree(list)
    and list[0].end == fragments.size
    and text.is_well_formed(fragments)
    and has_room_between_lines(list, fragments)
    and every i in 1..fragments.size {
      fragments[i - 1].line != fragments[i].line
        or space_before(fragments, i) >= room_before(list, i)
    }
}

// The room between neighbors adds up to enough for any two fragments on a line.
pub proof fn room_along_line(list: [Entry], fragments: [Fragment], i: Int, j: Int) {
  require has_room(list, fragments),
    0 <= i < j < fragments.size,
    fragments[i].line == fragments[j].line
  decreases j - i
  claim fragments[j].x - fragments[i].x - fragments[i].width >= room_apart(list, i, j)

  thickness_between_neighbors(list, j)
  if i < j - 1 {
    room_along_line(list, fragments, i, j - 1)
    room_adds_up(list, i, j - 1, j)
  }
}

// The room between two fragments.
pub spec fn room_apart(list: [Entry], i: Int, j: Int) -> Int {
  thickness_around(list, i, i)
    + thickness_around(list, j, j)
    - 2 * thickness_around(list, i, j)
    + margin_adjustment(list, i, j)
}

// A fragment between two others never brings them closer than their margins allow.
proof fn room_adds_up(list: [Entry], first: Int, middle: Int, last: Int) {
  require listing.is_tree(list), 0 <= first <= middle <= last < list[0].end
  claim room_apart(list, first, last)
    <= room_apart(list, first, middle) + room_apart(list, middle, last)

  listing.outermost_of_halves(list, first, middle, last)
  listing.outermost_is_limited(list, first, middle)
  listing.outermost_is_limited(list, middle, first)
  listing.outermost_is_limited(list, middle, last)
  listing.outermost_is_limited(list, last, middle)
}

pub proof fn no_margin_is_needed(list: [Entry], first: Int, last: Int) {
  require listing.is_tree(list), every entry in list { entry.padding == 0 }
  claim margin_adjustment(list, first, last) == 0 and thickness_between(list, last) == 0
}

// A span that's around one piece and not another begins or ends between them.
pub proof fn room_is_passed(list: [Entry], first: Int, earlier: Int, later: Int, last: Int) {
  require listing.is_tree(list), 0 <= 2 * first <= earlier < later <= 2 * last
  claim room_between(list, earlier, later)
    <= listing.allowance_passed(list, last) - listing.allowance_passed(list, first)

  (i, j) = (first_of(earlier), last_of(later))
  listing.entries_are_in_range(list)
  listing.outermost_is_around(list, i, j)
  listing.outermost_is_around(list, j, i)
  prove thickness_around(list, i, last_of(earlier))
      + thickness_around(list, first_of(later), j)
      - 2 * thickness_around(list, i, j)
      + listing.insets_around(list, i, j)
      + listing.insets_around(list, j, i)
    <= listing.allowance_passed(list, last) - listing.allowance_passed(list, first)
}
