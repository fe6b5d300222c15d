part of tree

// Whether there's a node for each entry, and each fits its parent.
spec fn are_nodes_of(nodes: [Node], list: [Entry]) -> Bool {
  nodes.size == list.size > 0
    and 0 == list[0].start <= list[0].end
    and list[0].padding == 0
    and list[0].margin == 0
    and list[0].overhang == 0
    and list[0].depth == 0
    and list[0].parent == -1
    and nodes[0].level == outside
    and (every at in 0..list.size { is_node_of(nodes[at], list[at]) })
    and (every at in 1..list.size { fits_parent(list, at) })
    and every at in 1..list.size { adds_to_parent(nodes, at) }
}

spec fn is_node_of(node: Node, entry: Entry) -> Bool {
  node.start == entry.start
    and node.end == entry.end
    and node.padding == entry.padding
    and node.margin.is_of(entry)
    and node.parent == entry.parent
    and node.level.depth == entry.depth
}

spec fn adds_to_parent(nodes: [Node], at: Int) -> Bool {
  0 <= at < nodes.size
    and 0 <= nodes[at].parent < at
    and nodes[at].level.depth == nodes[nodes[at].parent].level.depth + 1
    and nodes[at].margin.overhang
      == max(0, Int(nodes[at].margin.width) - nodes[nodes[at].parent].padding)
    and nodes[at].level.thickness
      == nodes[nodes[at].parent].level.thickness + nodes[at].padding + nodes[at].margin.overhang
}

// The list that there will be once all the pending spans are added.
spec fn finished(list: [Entry], pending: [Pending]) -> [Entry] {
  decreases pending.size
  claim list.is_prefix_of(result)

  next = pending.last() else return list
  with_next = list + [entry_for(list, next.span, next.parent)]
  finished(with_spans(with_next, next.span.children, 0, list.size), pending[..pending.size - 1])
}

// Whether the siblings from one of them on have been pushed, last first.
spec fn is_pushed(
  before: [Pending],
  siblings: [Span],
  from: Int,
  parent: Int,
  after: [Pending],
) -> Bool {
  0 <= from <= siblings.size
    and after.size == before.size + siblings.size - from
    and identical(after[..before.size], before)
    and every i in before.size..after.size {
      after[i].parent == parent
        and identical(after[i].span, siblings[siblings.size - 1 - i + before.size])
    }
}

proof fn pending_siblings(
  list: [Entry],
  before: [Pending],
  siblings: [Span],
  from: Int,
  parent: Int,
  after: [Pending],
) {
  require is_pushed(before, siblings, from, parent, after)
  decreases siblings.size - from
  claim finished(list, after) == finished(with_spans(list, siblings, from, parent), before)

  if from < siblings.size {
    span = siblings[from]
    with_children = with_spans(list + [entry_for(list, span, parent)], span.children, 0, list.size)
    pending_siblings(with_children, before, siblings, from + 1, parent, after[..after.size - 1])
  }
}

// Whether these are all the children of a parent that come before end, each just once.
spec fn are_children(children: [Int], list: [Entry], parent: Int, end: Int) -> Bool {
  end <= list.size
    and (every child in children { 1 <= child < end and list[child].parent == parent })
    and (every child in 1..end { list[child].parent != parent or children.has(child) })
    and every j in 0..children.size {
      every i in 0..j { children[i] < children[j] }
    }
}

pub spec fn Level.is_around(self, list: [Entry], first: Int, last: Int) -> Bool {
  @depth == listing.depth_around(list, first, last)
    and @thickness == listing.thickness_around(list, first, last)
}

pub spec fn Margin.is_of(self, entry: Entry) -> Bool {
  @width == entry.margin and @overhang == entry.overhang
}

pub spec fn Run.is_from(self, list: [Entry], first: Int, last: Int) -> Bool {
  @level.is_around(list, first, last)
    and @first.is_of(listing.outermost(list, first, last))
    and @last.is_of(listing.outermost(list, last, first))
    and listing.are_insets_within(list, first, last, @most_inset)
}

// What Run.room returns.
pub spec fn Run.needs(self, first: Int, last: Int) -> Int {
  first
    + last
    - 2 * @level.thickness
    + max(@first.width, @last.width)
    - @first.overhang
    - @last.overhang
}

pub proof fn runs_join(list: [Entry], a: Run, b: Run, first: Int, middle: Int, last: Int) {
  require listing.is_tree(list), 0 <= first <= middle <= last < list[0].end
  require a.is_from(list, first, middle), b.is_from(list, middle, last)
  claim a.then(b).is_from(list, first, last)

  listing.outermost_of_halves(list, first, middle, last)
  listing.insets_of_halves(
    list,
    first,
    middle,
    last,
    a.most_inset,
    b.most_inset,
    a.then(b).most_inset,
  )
}

pub spec fn Tree.has_levels(self, fragment_count: Int) -> Bool {
  listing.is_tree(@list)
    and @list[0].end == fragment_count
    and @around.size == fragment_count
    and @gaps.size == fragment_count
    and (every i in 0..fragment_count { @around[i].is_around(@list, i, i) })
    and every i in 1..fragment_count { @gaps[i].is_from(@list, i - 1, i) }
}

pub spec fn Tree.has_nodes(self, fragment_count: Int) -> Bool {
  are_whole_nodes(@nodes, @list, fragment_count)
}

spec fn are_whole_nodes(nodes: [Node], list: [Entry], fragment_count: Int) -> Bool {
  listing.is_tree(list)
    and list[0].end == fragment_count
    and nodes.size == list.size
    and every at in 0..nodes.size { is_whole_node(nodes[at], list, at) }
}

pub spec fn is_whole_node(node: Node, list: [Entry], at: Int) -> Bool {
  0 <= at < list.size
    and is_node_of(node, list[at])
    and node.level.thickness == listing.thickness_inside(list, at)
    and are_items(node.items, list, at)
}

proof fn nodes_make_a_tree(nodes: [Node], list: [Entry]) {
  require are_nodes_of(nodes, list), is_valid(list)
  require every at in 0..nodes.size { are_items(nodes[at].items, list, at) }
  claim are_whole_nodes(nodes, list, list[0].end)

  prove every at in 0..nodes.size {
    nodes[at].level.thickness == listing.thickness_inside(list, at)
      and 0 <= list[at].depth <= at
      and list[0].encloses(list[at])
  }
}

// An item has the fragments from its first up to its end.
pub spec fn Item.first(self, list: [Entry]) -> Int {
  match self {
    :fragment(index) => index
    :node(at) => if 0 <= at < list.size { list[at].start } else { 0 }
  }
}

pub spec fn Item.end(self, list: [Entry]) -> Int {
  match self {
    :fragment(index) => index + 1
    :node(at) => if 0 <= at < list.size { list[at].end } else { 0 }
  }
}

// The span that an item is. A fragment gets an entry with no margin.
pub spec fn Item.entry(self, list: [Entry]) -> Entry {
  if self is :node(at) and 0 <= at < list.size { list[at] } else { listing.whole_text(0) }
}

// How far a span's outline has to be from one of its items.
pub spec fn Item.standoff(self, list: [Entry], at: Int) -> Int {
  if 0 <= at < list.size { max(list[at].padding, @entry(list).margin) } else { 0 }
}

pub spec fn Item.is_in(self, list: [Entry], at: Int) -> Bool {
  0 <= at < list.size
    and list[at].start <= @first(list) < @end(list) <= list[at].end
    and match self {
      :fragment(index) => owns(list, at, index, index)
      :node(child) => is_child(list, child, at)
    }
}

// Whether these are a span's children and its own fragments, in reading order.
pub spec fn are_items(items: [Item], list: [Entry], at: Int) -> Bool {
  0 <= at < list.size and are_items_up_to(items, list, at, list[at].end)
}

pub spec fn are_items_up_to(items: [Item], list: [Entry], at: Int, end: Int) -> Bool {
  0 <= at < list.size
    and (if items.is_empty() {
      end == list[at].start
    } else {
      items[0].first(list) == list[at].start and items[items.size - 1].end(list) == end
    })
    and (every i in 0..items.size { items[i].is_in(list, at) })
    and every i in 1..items.size { items[i - 1].end(list) == items[i].first(list) }
}

proof fn one_more_item(items: [Item], list: [Entry], at: Int, end: Int, item: Item) {
  require are_items_up_to(items, list, at, end), item.is_in(list, at), item.first(list) == end
  claim are_items_up_to(items + [item], list, at, item.end(list))
}

// A node is the innermost one at the start of each of its items, and at no other place in a child.
pub proof fn levels_of_item(list: [Entry], node: Node, at: Int, position: Int) {
  require listing.is_tree(list), is_whole_node(node, list, at), 0 <= position < node.items.size

  spec item = node.items[position]
  spec start = item.first(list)
  claim item.is_in(list, at) and 0 <= start < list[0].end
  claim if item is :fragment(_) { node.level.is_around(list, start, start) }
  claim every i in start..item.end(list) { item is :fragment(_) or listing.owner(list, i, i) != at }
  claim every i in start + 1..item.end(list) { listing.owner(list, i - 1, i) != at }

  if item is :fragment(_) { listing.level_of_owner(list, at, start, start) }
}

// Two items that meet are the outermost spans there.
proof fn margins_of_neighbors(list: [Entry], nodes: [Node], at: Int, position: Int, run: Run) {
  require are_whole_nodes(nodes, list, list[0].end),
    0 <= at < nodes.size,
    0 < position < nodes[at].items.size

  spec (before, item) = (nodes[at].items[position - 1], nodes[at].items[position])
  spec start = item.first(list)

  require run.level == nodes[at].level,
    run.first.is_of(before.entry(list)),
    run.last.is_of(item.entry(list))
  require run.most_inset >= max(before.entry(list).inset(), item.entry(list).inset())

  claim run.is_from(list, start - 1, start)

  prove is_whole_node(nodes[at], list, at)
  items_are_outermost(list, at, before, item, start - 1, start)
}

// No child holds a fragment of one item and a fragment of a later one.
pub proof fn items_are_outermost(
  list: [Entry],
  at: Int,
  earlier: Item,
  later: Item,
  first: Int,
  last: Int,
) {
  require listing.is_tree(list), earlier.is_in(list, at), later.is_in(list, at)
  require earlier.first(list)
    <= first
    < earlier.end(list)
    <= later.first(list)
    <= last
    < later.end(list)
  claim listing.thickness_around(list, first, last) == listing.thickness_inside(list, at)
  claim listing.depth_around(list, first, last) == list[at].depth
  claim listing.outermost(list, first, last) == earlier.entry(list)
  claim listing.outermost(list, last, first) == later.entry(list)

  listing.level_of_owner(list, at, first, last)
  listing.outermost_is_child(list, at, first, last)
  listing.outermost_is_child(list, at, last, first)
}

pub proof fn items_are_in_order(items: [Item], list: [Entry], at: Int, i: Int, j: Int) {
  require are_items(items, list, at), 0 <= i < j < items.size
  decreases j - i
  claim items[i].end(list) <= items[j].first(list)

  if i < j - 1 { items_are_in_order(items, list, at, i, j - 1) }
}

pub proof fn every_item_is_listed(items: [Item], list: [Entry], at: Int, item: Item) {
  require listing.is_tree(list), are_items(items, list, at), item.is_in(list, at)
  claim items.has(item)

  if items.find_where(other => item.first(list) < other.end(list)) is some(i) {
    prove items[i].is_in(list, at) and items[i].first(list) <= item.first(list)
    if item is :node(a) and items[i] is :node(b) { prove not are_clashing(list, a, b) }
    prove items[i] == item
  } else {
    prove items[items.size - 1].end(list) <= item.first(list)
  }
}
