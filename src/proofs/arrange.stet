part of outlines

spec fn is_spaced(list: [listing.Entry], given: [Fragment], moved: [Fragment]) -> Bool {
  keeps_lines(given, moved)
    and (every i in 0..given.size { across.is_aligned(list, given, moved, i) })
    and room.has_exact_spaces(list, given, moved)
    and room.has_room_between_lines(list, moved)
    and room.has_least_room_between_lines(list, given, moved)
}

proof fn order_is_kept(given: [Fragment], moved: [Fragment]) {
  require text.is_well_formed(given),
    keeps_lines(given, moved),
    every f in moved { f.fits_position_bound() }
  claim text.is_in_order(moved) and text.is_well_formed(moved)

  // A later line moves down at least as far as an earlier one.
  prove every j in 0..given.size {
    every i in 0..j { moved[i].y - given[i].y <= moved[j].y - given[j].y }
  }
}

proof fn later_lines_move_further(given: [Fragment], moved: [Fragment], i: Int, j: Int) {
  require keeps_lines(given, moved), 0 <= i <= j < given.size
  decreases j - i
  claim moved[i].y - given[i].y <= moved[j].y - given[j].y

  if i < j { later_lines_move_further(given, moved, i, j - 1) }
}

// With no padding, the least room is none.
proof fn nothing_moves(list: [listing.Entry], given: [Fragment], moved: [Fragment], count: Int) {
  require text.is_well_formed(given),
    text.is_well_formed(moved),
    is_spaced(list, given, moved),
    0 <= count <= given.size
  require listing.is_tree(list), every entry in list { entry.padding == 0 }
  decreases count
  claim every i in 0..count { moved[i] == given[i] }

  if count > 1 {
    at = count - 1
    nothing_moves(list, given, moved, at)
    room.no_margin_is_needed(list, at - 1, at)
    if given[at - 1].line != given[at].line and moved[at].y > given[at].y {
      prove every lower in 0..2 * moved.size {
        every upper in 0..2 * moved.size {
          if room.is_in_the_way(list, moved, upper, lower)
              and moved[room.first_of(lower)].line == moved[at].line {
            room.spare_height(list, moved, upper, lower) > 0
          }
        }
      } by {
        moved_line_has_height_to_spare(list, given, moved, at, upper, lower)
      }
    }
  }
}

proof fn moved_line_has_height_to_spare(
  list: [listing.Entry],
  given: [Fragment],
  moved: [Fragment],
  start: Int,
  upper: Int,
  lower: Int,
) {
  require text.is_well_formed(given), keeps_lines(given, moved), 1 <= start < given.size
  require listing.is_tree(list), every entry in list { entry.padding == 0 }
  require every i in 0..start { moved[i] == given[i] }
  require given[start - 1].line < given[start].line, moved[start].y > given[start].y
  require room.is_in_the_way(list, moved, upper, lower),
    moved[room.first_of(lower)].line == moved[start].line
  claim room.spare_height(list, moved, upper, lower) > 0

  (a, b) = (room.first_of(upper), room.last_of(upper))
  (c, d) = (room.first_of(lower), room.last_of(lower))

  later_lines_move_further(given, moved, start, d)
  listing.no_thickness_is_around(list, a, b)
  room.no_margin_is_needed(list, a, d)
}
