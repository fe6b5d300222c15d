// The words that claims use for the caller's spans. None of this runs.
import ./overflow
import ./tree { Span, SpanProblem }

part proofs/listing, proofs/margins

// A span, with the position of its parent in the same list.
pub spec data Entry {
  start: Int,
  end: Int,
  padding: Int,
  margin: Int,
  overhang: Int,  // The part of its margin that doesn't fit in its parent's padding.
  parent: Int,
  depth: Int,
}

// What a span adds to the distance from its text to the outlines further out.
pub spec fn Entry.thickness(self) -> Int { @padding + @overhang }

// What a span counts toward the limit on the total.
pub spec fn Entry.allowance(self) -> Int { @padding + @margin }

// An entry for the whole text, and then the spans as they were given, each parent before its
// children. So the entry at 1 is the span whose outline, or whose index in a BadSpan, is 0.
pub spec fn listed(spans: [Span], fragment_count: Int) -> [Entry] {
  opaque
  with_spans([whole_text(fragment_count)], spans, 0, 0)
}

pub spec fn whole_text(fragment_count: Int) -> Entry {
  Entry { start: 0, end: fragment_count, padding: 0, margin: 0, overhang: 0, parent: -1, depth: 0 }
}

// Adds the siblings from one of them on, and all that's inside them.
pub spec fn with_spans(list: [Entry], siblings: [Span], from: Int, parent: Int) -> [Entry] {
  claim list.is_prefix_of(result)

  if not (0 <= from < siblings.size) { return list }
  span = siblings[from]
  with_children = with_spans(list + [entry_for(list, span, parent)], span.children, 0, list.size)
  with_spans(with_children, siblings, from + 1, parent)
}

pub spec fn entry_for(list: [Entry], span: Span, parent: Int) -> Entry {
  outer = if 0 <= parent < list.size { list[parent] } else { whole_text(0) }
  Entry {
    start: span.start,
    end: span.end,
    padding: span.padding,
    margin: span.margin,
    overhang: max(0, span.margin - outer.padding),
    parent,
    depth: outer.depth + 1,
  }
}

pub spec fn has_problem(list: [Entry], at: Int, problem: SpanProblem) -> Bool {
  1 <= at < list.size and 0 <= list[at].parent < at and match problem {
    :empty => list[at].start >= list[at].end
    :out_of_bounds => not list[list[at].parent].encloses(list[at])
    :bad_padding => not overflow.is_size(list[at].padding)
      or total_allowance(list[..at]) + list[at].padding > overflow.allowance_limit
    :bad_margin => not list[at].has_good_margin()
      or total_allowance(list[..at]) + list[at].padding
        <= overflow.allowance_limit
        < total_allowance(list[..=at])
    :overlaps_sibling => any other in 1..list.size { are_clashing(list, at, other) }
  }
}

// Whether each span covers some of its parent's fragments and none of its siblings', and has a
// padding and a margin that are in range, alone and with the others.
pub spec fn is_valid(list: [Entry]) -> Bool {
  total_allowance(list) <= overflow.allowance_limit
    and (every at in 1..list.size { fits_parent(list, at) })
    and every a in 1..list.size {
      every b in 1..list.size { not are_clashing(list, a, b) }
    }
}

pub spec fn is_unpadded(list: [Entry]) -> Bool {
  every entry in list { entry.padding == 0 }
}

pub spec fn total_allowance(list: [Entry]) -> Int {
  opaque
  list.sum(entry => entry.allowance())
}

pub spec fn fits_parent(list: [Entry], at: Int) -> Bool {
  1 <= at < list.size
    and 0 <= list[at].parent < at
    and list[at].start < list[at].end
    and list[list[at].parent].encloses(list[at])
    and overflow.is_size(list[at].padding)
    and list[at].has_good_margin()
}

pub spec fn Entry.has_good_margin(self) -> Bool {
  overflow.is_size(@margin) and (@margin == 0 or @padding > 0)
}

pub spec fn Entry.encloses(self, inner: Entry) -> Bool {
  @start <= inner.start and inner.end <= @end
}

pub spec fn are_siblings(list: [Entry], a: Int, b: Int) -> Bool {
  1 <= a < list.size and 1 <= b < list.size and a != b and list[a].parent == list[b].parent
}

pub spec fn are_clashing(list: [Entry], a: Int, b: Int) -> Bool {
  are_siblings(list, a, b) and list[a].start < list[b].end and list[b].start < list[a].end
}

pub spec fn is_child(list: [Entry], child: Int, parent: Int) -> Bool {
  1 <= child < list.size and 0 <= parent < child and list[child].parent == parent
}

// Whether a span has all the fragments from first to last, inclusive.
pub spec fn Entry.holds(self, first: Int, last: Int) -> Bool { @start <= first and last < @end }

// Whether a span holds some fragments, and none of its children holds them all.
pub spec fn owns(list: [Entry], at: Int, first: Int, last: Int) -> Bool {
  0 <= at < list.size
    and first <= last
    and list[at].holds(first, last)
    and every child in 1..list.size {
      not (list[child].parent == at and list[child].holds(first, last))
    }
}

// The total thickness of the spans that hold some fragments.
pub spec fn thickness_around(list: [Entry], first: Int, last: Int) -> Int {
  opaque
  list.sum(entry => if entry.holds(first, last) { entry.thickness() } else { 0 })
}

// How many spans hold some fragments.
pub spec fn depth_around(list: [Entry], first: Int, last: Int) -> Int {
  opaque
  list.sum(entry => if entry.depth > 0 and entry.holds(first, last) { 1 } else { 0 })
}

// The outermost span that holds one fragment and not another. If there's none, this has no margin.
pub spec fn outermost(list: [Entry], i: Int, other: Int) -> Entry {
  opaque
  if list.find_where(entry => entry.holds(i, i) and not entry.holds(other, other)) is some(at) {
    list[at]
  } else {
    whole_text(0)
  }
}
