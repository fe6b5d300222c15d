// Lets a search pass over many items of a list at once.
//
// Each item ends one group, which is either that item alone, or that item and the two groups before
// it, if those are of one size. So the sizes are 1, 3, 7 and so on, a group takes no time to make,
// and a few groups and items lead back from any item to any earlier one.

// Some items in a row, and what a search needs to know about them all.
pub data Group<Summary: Plain> { size: ItemCount, summary: Summary }

// This shows an importer that a loop over groups ends, without proving any claims.
pub type ItemCount = Int where it >= 1

// Given the group of each item so far, returns the two that the next item's takes in, in order. It
// returns none if that item is alone.
pub fn pair_to_join<Summary: Plain>(groups: [Group<Summary>]) -> (Group<Summary>, Group<Summary>)? {
  claim if result is some((first, second)) {
    second.size < groups.size
      and identical(second, groups[groups.size - 1])
      and identical(first, groups[groups.size - 1 - second.size])
  }

  second = try groups.last()
  first = try groups.get(groups.size - 1 - second.size)
  if first.size == second.size { (first, second) } else { none }
}
