// Makes room between the neighbors on a line, and keeps aligned lines under what they name.
import ./listing
import ./overflow
import ./room
import ./text { Fragment }
import ./tree { Tree }

// Moves fragments to the right until the outlines that end or begin between two neighbors fit in
// the space there, with their margin. The rest of the line moves along, so no space gets narrower.
// An aligned line starts where the fragment that it names has already gone.
pub fn spread(fragments: [Fragment], tree: Tree) -> List<Fragment> {
  proved require tree.has_nodes(fragments.size)
    and tree.has_levels(fragments.size)
    and text.are_good(fragments, fragments.size)
  claim result.size == fragments.size
  claim every f in result { f.fits_position_bound() }
  claim room.has_exact_spaces(tree.list, fragments, result)
  claim every i in 0..result.size { is_spread(fragments, result, i) }
  claim every i in 0..result.size { is_aligned(tree.list, fragments, result, i) }

  // Text with no padding mustn't move, even where the caller hasn't lined it up.
  may_move = tree.has_padding()
  var moved = List<Fragment>(), shift = 0
  for at, fragment in fragments {
    invariant at == 0 or shift == moved[at - 1].x - fragments[at - 1].x
    invariant every f in moved { f.fits_position_bound() }

    // Only spans and pulls move a fragment right, which is why no position can overflow.
    invariant text.total_pull(fragments, at) <= overflow.pull_limit
    invariant every i in 0..at {
      moved[i].x - fragments[i].x
        <= listing.allowance_passed(tree.list, at - 1) + text.total_pull(fragments, at)
    }

    prove text.has_good_alignment(fragments, at)
    proof listing.allowance_is_passed(tree.list, at - 1, at)
    if at > 0 and fragments[at - 1].line == fragment.line {
      proof room.room_is_passed(tree.list, at - 1, 2 * at - 2, 2 * at, at)
      space = fragment.x - fragments[at - 1].box().right
      shift += max(0, tree.room_before(at) - space)
    } else if may_move and fragment.aligned_with is some(named) {
      shift = moved[named].x - fragment.x
    } else {
      shift = 0
    }

    moved.push(Fragment { ..fragment, x: fragment.x + shift })
  }

  moved
}

// Whether a fragment has only moved sideways, and the space before it hasn't narrowed. The first
// one on a line stays where it is, unless it's aligned.
pub spec fn is_spread(given: [Fragment], moved: [Fragment], i: Int) -> Bool {
  0 <= i < given.size
    and i < moved.size
    and moved[i] == Fragment { ..given[i], x: moved[i].x }
    and if i > 0 and given[i - 1].line == given[i].line {
      moved[i].x - moved[i - 1].x >= given[i].x - given[i - 1].x
    } else {
      given[i].aligned_with is not none or moved[i].x == given[i].x
    }
}

// Whether a fragment that's aligned has been lined up, or with no padding, has stayed where it is.
pub spec fn is_aligned(
  list: [listing.Entry],
  given: [Fragment],
  moved: [Fragment],
  i: Int,
) -> Bool {
  0 <= i < given.size
    and i < moved.size
    and if listing.is_unpadded(list) {
      given[i].aligned_with is none or moved[i].x == given[i].x
    } else {
      text.is_lined_up(moved, i)
    }
}
