part of listing

// What flatten finds out about a list that it accepts.
pub spec fn is_tree(list: [Entry]) -> Bool {
  list.size > 0
    and list[0].start == 0
    and list[0].end >= 0
    and list[0].padding == 0
    and list[0].margin == 0
    and list[0].overhang == 0
    and list[0].depth == 0
    and list[0].parent == -1
    and is_valid(list)
    and every at in 1..list.size { is_below_parent(list, at) }
}

pub spec fn is_below_parent(list: [Entry], at: Int) -> Bool {
  fits_parent(list, at)
    and list[0].encloses(list[at])
    and 1 <= list[at].depth <= at
    and list[at].depth == list[list[at].parent].depth + 1
    and list[at].overhang == max(0, list[at].margin - list[list[at].parent].padding)
}

pub proof fn entries_are_in_range(list: [Entry]) {
  require is_tree(list)
  claim every entry in list {
    entry.padding >= 0 and 0 <= entry.overhang <= entry.margin and entry.has_good_margin()
  }
}

// The thickness of a span and of all its ancestors.
pub spec fn thickness_inside(list: [Entry], at: Int) -> Int {
  decreases at

  if not (0 < at < list.size and 0 <= list[at].parent < at) { return 0 }
  list[at].thickness() + thickness_inside(list, list[at].parent)
}

// The innermost span that holds some fragments, which is the last one in the list.
pub spec fn owner(list: [Entry], first: Int, last: Int) -> Int {
  opaque

  claim 0 <= result and (result == 0 or result < list.size and list[result].holds(first, last))
  claim every at in result + 1..list.size { not list[at].holds(first, last) }

  last_holder(list, list.size, first, last)
}

spec fn last_holder(list: [Entry], count: Int, first: Int, last: Int) -> Int {
  require count <= list.size
  decreases count
  claim 0 <= result and (result == 0 or result < count and list[result].holds(first, last))
  claim every at in result + 1..count { not list[at].holds(first, last) }

  if count <= 1 { return 0 }
  if list[count - 1].holds(first, last) {
    count - 1
  } else {
    last_holder(list, count - 1, first, last)
  }
}

// The spans that hold some fragments form a chain, in which each is the parent of the next.
proof fn holders_form_a_chain(list: [Entry], count: Int, first: Int, last: Int) {
  require is_tree(list), 1 <= count <= list.size, 0 <= first <= last < list[0].end
  decreases count

  spec inner = last_holder(list, count, first, last)
  claim every at in 0..inner {
    not list[at].holds(first, last)
      or any child in 1..count { list[child].parent == at and list[child].holds(first, last) }
  }

  claim every b in 0..count {
    every a in 0..b {
      if list[a].holds(first, last) and list[b].holds(first, last) { list[a].encloses(list[b]) }
    }
  }

  claim list[..count].sum(entry => if entry.holds(first, last) { entry.thickness() } else { 0 })
    == thickness_inside(list, inner)
  claim list[..count].sum(entry => if entry.depth > 0 and entry.holds(first, last) { 1 } else { 0 })
    == list[inner].depth

  if count > 1 {
    added = count - 1
    holders_form_a_chain(list, added, first, last)
    prove is_below_parent(list, added)
  }
}

pub proof fn level_of_owner(list: [Entry], at: Int, first: Int, last: Int) {
  require is_tree(list), owns(list, at, first, last)
  claim thickness_around(list, first, last) == thickness_inside(list, at)
  claim depth_around(list, first, last) == list[at].depth
  claim owner(list, first, last) == at

  holders_form_a_chain(list, list.size, first, last)
}

// Fewer spans hold a longer run of fragments.
pub proof fn longer_is_outer(
  list: [Entry],
  first: Int,
  inner_first: Int,
  inner_last: Int,
  last: Int,
) {
  require is_tree(list), first <= inner_first, inner_last <= last
  claim 0 <= thickness_around(list, first, last) <= thickness_around(list, inner_first, inner_last)
  claim thickness_around(list, inner_first, inner_last) <= overflow.allowance_limit
  claim 0 <= depth_around(list, first, last) <= depth_around(list, inner_first, inner_last)

  entries_are_in_range(list)
}

pub proof fn unpadded_spans_are_listed(spans: [Span], fragment_count: Int) {
  claim is_unpadded(listed(spans, fragment_count)) == every span in spans { span.is_unpadded() }

  unpadded_spans_are_added([whole_text(fragment_count)], spans, 0, 0)
}

proof fn unpadded_spans_are_added(list: [Entry], siblings: [Span], from: Int, parent: Int) {
  require from >= 0
  claim is_unpadded(with_spans(list, siblings, from, parent))
    == (is_unpadded(list) and every i in from..siblings.size { siblings[i].is_unpadded() })

  if 0 <= from < siblings.size {
    span = siblings[from]
    with_span = list + [entry_for(list, span, parent)]
    unpadded_spans_are_added(with_span, span.children, 0, list.size)
    unpadded_spans_are_added(
      with_spans(with_span, span.children, 0, list.size),
      siblings,
      from + 1,
      parent,
    )
  }
}

pub proof fn no_thickness_is_around(list: [Entry], first: Int, last: Int) {
  require is_tree(list), every entry in list { entry.padding == 0 }
  claim thickness_around(list, first, last) == 0
}

pub proof fn level_inside(list: [Entry], at: Int, first: Int, last: Int) {
  require is_tree(list), 0 <= at < list.size, first <= last, list[at].holds(first, last)
  decreases list.size - at
  claim thickness_around(list, first, last) >= thickness_inside(list, at)
  claim depth_around(list, first, last) >= list[at].depth

  if list.find_where(entry => entry.parent == at and entry.holds(first, last)) is some(child) {
    level_inside(list, child, first, last)
  } else {
    level_of_owner(list, at, first, last)
  }
}

pub proof fn total_with_more(list: [Entry], entry: Entry) {
  claim total_allowance(list + [entry]) == total_allowance(list) + entry.allowance()
}

pub proof fn total_of_part(list: [Entry], count: Int) {
  require 1 <= count <= list.size
  claim if is_valid(list) { total_allowance(list[..count]) <= overflow.allowance_limit }
}

pub proof fn thickness_is_limited(list: [Entry], first: Int, last: Int) {
  require is_tree(list)
  claim 0 <= thickness_around(list, first, last) <= overflow.allowance_limit
}

// The allowance of the spans that have begun by a fragment, and again of those that have ended. It
// limits how far that fragment can be pushed.
pub spec fn allowance_passed(list: [Entry], i: Int) -> Int {
  opaque
  list.sum(entry => if entry.start <= i { entry.allowance() } else { 0 })
    + list.sum(entry => if entry.end <= i { entry.allowance() } else { 0 })
}

pub proof fn allowance_is_passed(list: [Entry], i: Int, j: Int) {
  require is_tree(list), i <= j
  claim 0 <= allowance_passed(list, i) <= allowance_passed(list, j) <= overflow.push_bound

  entries_are_in_range(list)
}
