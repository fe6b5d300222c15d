// The caller's spans, checked and laid out flat, so that no later step has to recurse.
import ./listing {
  Entry, are_clashing, entry_for, fits_parent, has_problem, is_child, is_valid, listed, owns,
  with_spans,
}
import ./overflow { is_thickness }
import ./room
import ./text { max_measure }

part proofs/tree

// All the paddings and margins together are held to this, so that no position can overflow an Int.
// It takes more than 67 million spans to reach it.
const max_total = 1 << 58

// Covers the fragments from start up to, but not including, end. Its outline stays at least padding
// away from its own fragments and from its children's outlines. margin is the clear space outside
// its outline, and can only be above 0 if padding is.
pub data Span { start: Int, end: Int, padding: Int = 0, margin: Int = 0, children: List<Span> = [] }

// Whether neither a span nor any span inside it has padding.
pub spec fn Span.is_unpadded(self) -> Bool {
  @padding == 0 and every child in @children { child.is_unpadded() }
}

pub type SpanProblem = empty | out_of_bounds | overlaps_sibling | bad_padding | bad_margin

// index counts the spans in the order they were given, with each parent before its children.
pub data BadSpan { index: Int, problem: SpanProblem }

pub BadSpan is Shown {
  fn text(self) -> Text {
    reason = match @problem {
      :empty => "covers no fragments"
      :out_of_bounds => "reaches outside its parent, or outside the text"
      :overlaps_sibling => "shares a fragment with one of its siblings"
      :bad_padding => "has a padding that's negative, beyond {max_measure}, or too much in total"
      :bad_margin => "has a margin that's negative, beyond {max_measure}, too much in total, "
        + "or above 0 with no padding"
    }

    "span {@index} {reason}"
  }
}

// A span's margin. The overhang is the part that doesn't fit in its parent's padding, and so pushes
// the parent's outline out. They're 32 bits, since a large text keeps millions of them.
pub data Margin { width: u32, overhang: u32 }

const no_margin = Margin { width: 0, overhang: 0 }

// The part of a margin that does fit in the parent's padding.
fn Margin.inset(self) -> u32 {
  proved require @overhang <= @width

  @width - @overhang
}

// How many spans are around a place in the text, and the sum of their paddings and overhangs.
pub data Level { depth: Int, thickness: Int }

pub const outside = Level { depth: 0, thickness: 0 }

// The text from one fragment to another.
pub data Run {
  level: Level,  // The spans around all of it.
  // The margins of the outermost span that holds just its first end, and just its last.
  first: Margin = no_margin,
  last: Margin = no_margin,
  // The largest inset of the spans that begin or end in it, directly inside those around it all.
  most_inset: u32 = 0,
}

// Extends a run by one that starts where it ends. Spans nest, so the outer of the two decides.
pub fn Run.then(self, next: Run) -> Run {
  if @level.depth < next.level.depth { return self }
  if next.level.depth < @level.depth { return next }
  Run { ..self, last: next.last, most_inset: max(@most_inset, next.most_inset) }
}

// How far apart a run's two ends have to be, given the thickness around each. The outermost spans
// at the ends are siblings, which share their margins.
pub fn Run.room(self, first: Int, last: Int) -> Int {
  proved require is_thickness(@level.thickness) and is_thickness(first) and is_thickness(last)

  first_reach = first - @level.thickness - @first.overhang
  last_reach = last - @level.thickness - @last.overhang
  first_reach + max(@first.width, @last.width) + last_reach
}

// Something directly inside a node, by its index among the fragments or the nodes.
pub type Item = fragment(Int) | node(Int)

pub data Node {
  start: Int,
  end: Int,
  padding: Int,
  margin: Margin,
  parent: Int,             // This is -1 for the whole text.
  level: Level,            // This includes the node itself.
  items: List<Item> = [],  // These are in reading order.
}

// The index of an item's first fragment.
pub fn Item.start(self, nodes: [Node]) -> Int {
  proved require if self is :node(at) { 0 <= at < nodes.size }

  match self {
    :fragment(index) => index
    :node(at) => nodes[at].start
  }
}

pub fn Item.margin(self, nodes: [Node]) -> Margin {
  proved require if self is :node(at) { 0 <= at < nodes.size }

  match self {
    :fragment(_) => no_margin
    :node(at) => nodes[at].margin
  }
}

// How far a node's outline stands off from a child's.
pub fn Node.standoff(self, child: Node) -> Int { max(@padding, child.margin.width) }

pub data Tree {
  // The first node stands for the whole text. The spans follow, each parent before its children.
  nodes: List<Node>,
  // For each fragment, the spans around it.
  around: List<Level>,
  // For each fragment, the run from the one before it.
  gaps: List<Run>,
  list: ProofOnly<List<Entry>>,
}

pub fn Tree.has_padding(self) -> Bool {
  proved require @has_nodes(@around.size)
  claim result == not listing.is_unpadded(@list)

  @nodes.any(node => node.padding > 0)
}

// The room that outlines and margins need between this fragment and the one before it.
pub fn Tree.room_before(self, index: Int) -> Int {
  proved require 1 <= index < @around.size and @has_levels(@around.size)
  claim 0 <= result <= overflow.push_bound and result == room.room_before(@list, index)

  proof room.thickness_between_neighbors(@list, index)
  proof listing.longer_is_outer(@list, index - 1, index - 1, index - 1, index)
  proof listing.longer_is_outer(@list, index - 1, index, index, index)
  proof listing.outermost_is_limited(@list, index - 1, index)
  proof listing.allowance_is_passed(@list, index - 1, index)
  proof room.room_is_passed(@list, index - 1, 2 * index - 2, 2 * index, index)
  @gaps[index].room(@around[index - 1].thickness, @around[index].thickness)
}

type Pending { span: read Span, parent: Int }

pub fn flatten(spans: [Span], fragment_count: Size) -> Tree fails BadSpan {
  spec list = listed(spans, fragment_count)
  claim succeeds == is_valid(list)
  claim if fails BadSpan { index, problem } { has_problem(list, index + 1, problem) }
  claim if succeeds {
    result.list == list and result.has_nodes(fragment_count) and result.has_levels(fragment_count)
  }

  var nodes = nodes_of(spans, fragment_count)
  children = children_of(nodes, proof_only(list))
  for at in 0..nodes.size {
    invariant every a in 1..list.size {
      every b in 1..list.size { list[a].parent >= at or not are_clashing(list, a, b) }
    }

    nodes[at].items = items_of(at, children[at], nodes, proof_only(list))
  }

  proof nodes_make_a_tree(nodes, list)
  with_levels(nodes, fragment_count, proof_only(list))
}

// Returns a node for the whole text and for each span, with no items yet. Only a test passes a
// limit, since the real one takes too large a text to reach.
fn nodes_of(spans: [Span], fragment_count: Size, limit: Int = max_total) -> List<Node>
    fails BadSpan {
  proved require limit == overflow.allowance_limit
  spec list = listed(spans, fragment_count)
  claim if succeeds {
    are_nodes_of(result, list)
      and list[0].end == fragment_count
      and listing.total_allowance(list) <= limit
  }

  claim if fails BadSpan { index, problem } {
    has_problem(list, index + 1, problem) and not is_valid(list)
  }

  var nodes: List<Node> = [
    Node {
      start: 0,
      end: fragment_count,
      padding: 0,
      margin: no_margin,
      parent: -1,
      level: outside,
    },
  ]
  var pending = List<Pending>(), total = 0
  push_all(edit pending, spans, 0)
  spec var done: [Entry] = [listing.whole_text(fragment_count)]
  proof pending_siblings(done, [], spans, 0, 0, pending)
  while pending.pop() is some(next) {
    // There's one pass for each span. The measure uses a looser limit on the nodes, which an
    // importer can check without proving any claims.
    invariant nodes.size <= list.size
    decreases Size.max_items() - nodes.size

    // Adding the pending spans to those that are done would give the whole list.
    invariant finished(done, pending) == list
    invariant are_nodes_of(nodes, done) and done[0].end == fragment_count
    invariant every waiting in pending { 0 <= waiting.parent < nodes.size }
    invariant total == listing.total_allowance(done) <= limit
    invariant every node in nodes {
      0 <= node.level.thickness <= total and node.level.depth < nodes.size
    }

    at = nodes.size
    spec rest = pending
    spec before = done
    spec done = done + [entry_for(done, next.span, next.parent)]
    push_all(edit pending, next.span.children, at)
    proof pending_siblings(done, rest, next.span.children, 0, at, pending)
    prove finished(done, pending) == list
    prove list[at] == done[at] and list[next.parent] == before[next.parent]
    prove if is_valid(list) { fits_parent(list, at) }
    nodes.push(node_inside(nodes, next.parent, next.span))
    proof listing.total_with_more(before, done[at])
    proof listing.total_of_part(list, at + 1)
    prove list[..at + 1] == done
    total += next.span.padding
    if total > limit { fail BadSpan { index: at - 1, problem: :bad_padding } }
    total += next.span.margin
    if total > limit { fail BadSpan { index: at - 1, problem: :bad_margin } }
  }

  nodes
}

// Pushes siblings so that the first of them is popped first.
fn push_all(edit pending: List<Pending>, siblings: [Span], parent: Int) {
  from siblings

  claim is_pushed(old pending, siblings, 0, parent, pending)

  for span in reverse siblings { pending.push(Pending { span, parent }) }
}

fn children_of(nodes: [Node], list: ProofOnly<List<Entry>>) -> List<List<Int>> {
  proved require are_nodes_of(nodes, list)
  claim result.size == nodes.size
  claim every at in 0..nodes.size { are_children(result[at], list, at, list.size) }

  var children = List.filled(nodes.size, List<Int>())
  for at in 1..nodes.size {
    invariant every parent in 0..nodes.size { are_children(children[parent], list, parent, at) }

    children[nodes[at].parent].push(at)
  }

  children
}

fn node_inside(nodes: [Node], parent_at: Int, span: Span) -> Node fails BadSpan {
  require 0 <= parent_at < nodes.size
  proved require is_thickness(nodes[parent_at].level.thickness)
    and nodes[parent_at].level.depth < nodes.size
    and nodes[parent_at].padding >= 0

  parent = nodes[parent_at]
  index = nodes.size - 1

  // An empty span would have no place of its own: at a line break, it could be on either line.
  if span.start >= span.end { fail BadSpan { index, problem: :empty } }
  if span.start < parent.start or span.end > parent.end {
    fail BadSpan { index, problem: :out_of_bounds }
  }

  if span.padding < 0 or span.padding > max_measure {
    fail BadSpan { index, problem: :bad_padding }
  }

  // Text with no padding mustn't move, and a margin would move it.
  if span.margin < 0 or span.margin > max_measure or span.margin > 0 and span.padding == 0 {
    fail BadSpan { index, problem: :bad_margin }
  }

  margin = Margin { width: u32(span.margin), overhang: u32(max(0, span.margin - parent.padding)) }
  level = Level {
    depth: parent.level.depth + 1,
    thickness: parent.level.thickness + span.padding + margin.overhang,
  }

  Node { start: span.start, end: span.end, padding: span.padding, margin, parent: parent_at, level }
}

// Returns a node's children, along with the fragments that none of them covers.
fn items_of(at: Int, children: [Int], nodes: [Node], list: ProofOnly<List<Entry>>) -> List<Item>
    fails BadSpan {
  require 0 <= at < nodes.size
  proved require are_nodes_of(nodes, list) and are_children(children, list, at, list.size)
  claim if succeeds {
    every a in children {
      every b in children { not are_clashing(list, a, b) }
    }
  }

  claim if succeeds { are_items(result, list, at) }
  claim if fails BadSpan { index, problem } {
    problem is :overlaps_sibling and has_problem(list, index + 1, problem)
  }

  in_order = children.sorted_by(child => nodes[child].start)

  var items = List<Item>(), next = nodes[at].start
  for done, child in in_order {
    invariant next == if done == 0 { list[at].start } else { list[in_order[done - 1]].end }
    invariant every j in 0..done {
      every i in 0..j { list[in_order[i]].end <= list[in_order[j]].start }
    }

    invariant list[at].start <= next <= list[at].end and are_items_up_to(items, list, at, next)

    if nodes[child].start < next {
      fail BadSpan { index: child - 1, problem: :overlaps_sibling }
    }

    for index in next..nodes[child].start {
      invariant are_items_up_to(items, list, at, index)

      items.push(:fragment(index))
    }

    items.push(:node(child))
    next = nodes[child].end
  }

  for index in next..nodes[at].end {
    invariant are_items_up_to(items, list, at, index)

    proof one_more_item(items, list, at, index, :fragment(index))
    items.push(:fragment(index))
  }

  items
}

fn with_levels(
  take nodes: List<Node>,
  fragment_count: Size,
  take list: ProofOnly<List<Entry>>,
) -> Tree {
  proved require are_whole_nodes(nodes, list, fragment_count)
  claim result.list == list
    and result.has_nodes(fragment_count)
    and result.has_levels(fragment_count)

  var around = List.filled(fragment_count, outside)
  var gaps = List.filled(fragment_count, Run { level: outside })
  for at, node in nodes {
    // Each gap is filled in by the innermost node around both of its sides.
    invariant every i in 1..fragment_count {
      gaps[i].is_from(list, i - 1, i) or listing.owner(list, i - 1, i) >= at
    }

    for done, item in node.items {
      invariant every i in 0..fragment_count {
        around[i].is_around(list, i, i)
          or listing.owner(list, i, i) > at
          or listing.owner(list, i, i) == at
            and done < node.items.size
            and node.items[done].first(list) <= i
      }

      invariant every i in 0..fragment_count {
        i == 0
          or gaps[i].is_from(list, i - 1, i)
          or listing.owner(list, i - 1, i) > at
          or listing.owner(list, i - 1, i) == at
            and done < node.items.size
            and node.items[done].first(list) <= i
      }

      start = item.start(nodes)
      proof levels_of_item(list, node, at, done)
      if item is :fragment(_) { around[start] = node.level }
      if done > 0 {
        proof listing.entries_are_in_range(list)
        first = node.items[done - 1].margin(nodes)
        last = item.margin(nodes)
        most_inset = max(first.inset(), last.inset())
        gaps[start] = Run { level: node.level, first, last, most_inset }
        proof margins_of_neighbors(list, nodes, at, done, gaps[start])
      }
    }
  }

  Tree { nodes, around, gaps, list }
}
