// Which spans' margins lie between two fragments.
part of listing

// The part of a span's margin that fits in its parent's padding.
pub spec fn Entry.inset(self) -> Int { @margin - @overhang }

// The child of a span that holds a fragment. If there's none, this has no margin.
pub spec fn child_with(list: [Entry], at: Int, i: Int) -> Entry {
  opaque
  if list.find_where(entry => entry.parent == at and entry.holds(i, i)) is some(child) {
    list[child]
  } else {
    whole_text(0)
  }
}

pub proof fn outermost_is_child(list: [Entry], at: Int, i: Int, other: Int) {
  require is_tree(list), owns(list, at, min(i, other), max(i, other))
  claim outermost(list, i, other) == child_with(list, at, i)

  (first, last) = (min(i, other), max(i, other))
  if list.find_where(entry => entry.holds(i, i) and not entry.holds(other, other)) is some(found) {
    // Its parent comes before it, and so holds both.
    parent = list[found].parent
    level_of_owner(list, parent, first, last)
    level_of_owner(list, at, first, last)
  }
}

// The outermost span at one end of a run adds to that end's thickness, and its inset fits in the
// padding around the run.
pub proof fn outermost_is_limited(list: [Entry], i: Int, other: Int) {
  spec (first, last) = (min(i, other), max(i, other))

  require is_tree(list), 0 <= first, last < list[0].end

  spec entry = outermost(list, i, other)
  claim 0 <= entry.overhang <= entry.margin < overflow.measure_limit
  claim entry.overhang <= thickness_around(list, i, i) - thickness_around(list, first, last)
  claim entry.inset() <= list[owner(list, first, last)].padding

  at = owner(list, first, last)
  outermost_is_child(list, at, i, other)
  entries_are_in_range(list)
}

// Part of a run is either owned by the same span, or is inside one of its children.
pub proof fn part_of_run(list: [Entry], at: Int, first: Int, i: Int, j: Int, last: Int) {
  require is_tree(list), owns(list, at, first, last), first <= i <= j <= last
  claim if owns(list, at, i, j) {
    depth_around(list, i, j) == depth_around(list, first, last)
      and thickness_around(list, i, j) == thickness_around(list, first, last)
      and outermost(list, i, j) == child_with(list, at, i)
      and outermost(list, j, i) == child_with(list, at, j)
  } else {
    depth_around(list, i, j) > depth_around(list, first, last)
      and child_with(list, at, i) == child_with(list, at, j)
  }

  level_of_owner(list, at, first, last)
  if list.find_where(entry => entry.parent == at and entry.holds(i, j)) is some(child) {
    // That child holds both ends of the part, and is a level deeper than the run.
    level_inside(list, child, i, j)
  } else {
    level_of_owner(list, at, i, j)
    outermost_is_child(list, at, i, j)
    outermost_is_child(list, at, j, i)
  }
}

// The outer of a run's two halves has its outermost spans. If they're level, each has its own
// end's.
pub proof fn outermost_of_halves(list: [Entry], first: Int, middle: Int, last: Int) {
  require is_tree(list), 0 <= first <= middle <= last < list[0].end

  spec (before, after) = (depth_around(list, first, middle), depth_around(list, middle, last))
  claim depth_around(list, first, last) == min(before, after)
  claim if before <= after {
    thickness_around(list, first, last) == thickness_around(list, first, middle)
  }

  claim if after <= before {
    thickness_around(list, first, last) == thickness_around(list, middle, last)
  }

  claim outermost(list, first, last)
    == if before <= after { outermost(list, first, middle) } else { outermost(list, middle, last) }
  claim outermost(list, last, first)
    == if after <= before { outermost(list, last, middle) } else { outermost(list, middle, first) }

  at = owner(list, first, last)
  part_of_run(list, at, first, first, last, last)
  part_of_run(list, at, first, first, middle, last)
  part_of_run(list, at, first, middle, last, last)
}

// Whether there's a limit on the insets of the outermost spans that begin or end in a run.
pub spec fn are_insets_within(list: [Entry], first: Int, last: Int, most: Int) -> Bool {
  opaque
  every i in first..last + 1, j in i..last + 1 {
    if depth_around(list, i, j) == depth_around(list, first, last) {
      inset_between(list, i, j) <= most
    }
  }
}

pub spec fn inset_between(list: [Entry], i: Int, j: Int) -> Int {
  max(outermost(list, i, j).inset(), outermost(list, j, i).inset())
}

pub proof fn insets_of_halves(
  list: [Entry],
  first: Int,
  middle: Int,
  last: Int,
  a: Int,
  b: Int,
  most: Int,
) {
  require is_tree(list), 0 <= first <= middle <= last < list[0].end
  require are_insets_within(list, first, middle, a), are_insets_within(list, middle, last, b)
  require a <= most or depth_around(list, first, middle) > depth_around(list, middle, last)
  require b <= most or depth_around(list, first, middle) < depth_around(list, middle, last)
  claim are_insets_within(list, first, last, most)

  prove every i in first..last + 1, j in i..last + 1 {
    if depth_around(list, i, j) == depth_around(list, first, last) {
      inset_between(list, i, j) <= most
    }
  } by {
    if i <= middle { inset_is_within(list, first, i, min(j, middle), middle, a) }
    if middle <= j { inset_is_within(list, middle, max(i, middle), j, last, b) }
    if i <= middle <= j { outermost_of_halves(list, i, middle, j) }
  }
}

proof fn inset_is_within(list: [Entry], first: Int, i: Int, j: Int, last: Int, most: Int) {
  require is_tree(list), are_insets_within(list, first, last, most), first <= i <= j <= last
  claim depth_around(list, i, j) > depth_around(list, first, last)
    or depth_around(list, i, j) == depth_around(list, first, last)
      and inset_between(list, i, j) <= most
}

// Deeper in a run, an inset fits in padding that the run's own level leaves out.
pub proof fn inset_is_limited(list: [Entry], first: Int, i: Int, j: Int, last: Int, most: Int) {
  require is_tree(list), 0 <= first <= i <= j <= last < list[0].end
  require are_insets_within(list, first, last, most), most >= 0
  claim inset_between(list, i, j)
    <= most + thickness_around(list, i, j) - thickness_around(list, first, last)

  longer_is_outer(list, first, i, j, last)
  at = owner(list, i, j)
  level_of_owner(list, at, i, j)
  outermost_is_limited(list, i, j)
  outermost_is_limited(list, j, i)
  if list[at].holds(first, last) { level_inside(list, at, first, last) }
}

// The insets of all the spans that hold one fragment and not another.
pub spec fn insets_around(list: [Entry], i: Int, other: Int) -> Int {
  opaque
  list.sum(entry => if entry.holds(i, i) and not entry.holds(other, other) {
    entry.inset()
  } else {
    0
  })
}

pub proof fn outermost_is_around(list: [Entry], i: Int, other: Int) {
  require is_tree(list)

  spec entry = outermost(list, i, other)
  claim 0 <= entry.overhang <= entry.margin and entry.inset() <= insets_around(list, i, other)

  entries_are_in_range(list)
}
