// The words that claims use for the room between pieces of text. None of this runs.
import ./listing { Entry, padding_around }
import ./text { Fragment }

part proofs/room

// The padding of the spans that end or begin just before a fragment.
pub spec fn padding_between(list: [Entry], i: Int) -> Int {
  opaque
  list.sum(entry => if entry.end == i or entry.start == i { entry.padding } else { 0 })
}

// The width of the space before a fragment.
pub spec fn space_before(fragments: [Fragment], i: Int) -> Int {
  require 1 <= i < fragments.size

  fragments[i].x - fragments[i - 1].x - fragments[i - 1].width
}

// Whether each space on a line is as wide as it was, or else just as wide as its outlines need.
pub spec fn has_exact_spaces(list: [Entry], given: [Fragment], moved: [Fragment]) -> Bool {
  moved.size == given.size and every i in 1..given.size {
    given[i - 1].line != given[i].line
      or space_before(moved, i) == max(space_before(given, i), padding_between(list, i))
  }
}
