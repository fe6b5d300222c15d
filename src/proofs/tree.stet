part of tree

// Whether there's a node for each entry, and each fits its parent.
spec fn are_nodes_of(nodes: [Node], list: [Entry]) -> Bool {
  nodes.size == list.size > 0
    and list[0].start == 0
    and list[0].padding == 0
    and list[0].depth == 0
    and list[0].parent == -1
    and nodes[0].level == outside
    and (every at in 0..list.size { is_node_of(nodes[at], list[at]) })
    and (every at in 1..list.size { fits_parent(list, at) })
    and every at in 1..list.size { adds_to_parent(nodes, at) }
}

spec fn is_node_of(node: Node, entry: Entry) -> Bool {
  node.start == entry.start
    and node.end == entry.end
    and node.padding == entry.padding
    and node.parent == entry.parent
    and node.level.depth == entry.depth
}

spec fn adds_to_parent(nodes: [Node], at: Int) -> Bool {
  0 <= at < nodes.size
    and 0 <= nodes[at].parent < at
    and nodes[at].level.depth == nodes[nodes[at].parent].level.depth + 1
    and nodes[at].level.padding == nodes[nodes[at].parent].level.padding + nodes[at].padding
}

proof fn one_more_node(nodes: [Node], list: [Entry], node: Node, entry: Entry) {
  require are_nodes_of(nodes, list), is_node_of(node, entry)
  require fits_parent(list + [entry], list.size), adds_to_parent(nodes + [node], nodes.size)
  claim are_nodes_of(nodes + [node], list + [entry])

  prove every at in 1..list.size { fits_parent(list + [entry], at) } by {
    prove fits_parent(list, at)
  }

  prove every at in 1..list.size { adds_to_parent(nodes + [node], at) } by {
    prove adds_to_parent(nodes, at)
  }
}

// The list that there will be once all the pending spans are added.
spec fn finished(list: [Entry], pending: [Pending]) -> [Entry] {
  decreases pending.size
  claim list.is_prefix_of(result)

  next = pending.last() else return list
  with_next = list + [entry_for(list, next.span, next.parent)]
  finished(with_spans(with_next, next.span.children, 0, list.size), pending[..pending.size - 1])
}

// Whether the siblings from one of them on have been pushed, last first.
spec fn is_pushed(
  before: [Pending],
  siblings: [Span],
  from: Int,
  parent: Int,
  after: [Pending],
) -> Bool {
  0 <= from <= siblings.size
    and after.size == before.size + siblings.size - from
    and identical(after[..before.size], before)
    and every i in before.size..after.size {
      after[i].parent == parent
        and identical(after[i].span, siblings[siblings.size - 1 - i + before.size])
    }
}

proof fn pending_siblings(
  list: [Entry],
  before: [Pending],
  siblings: [Span],
  from: Int,
  parent: Int,
  after: [Pending],
) {
  require is_pushed(before, siblings, from, parent, after)
  decreases siblings.size - from
  claim finished(list, after) == finished(with_spans(list, siblings, from, parent), before)

  if from < siblings.size {
    span = siblings[from]
    prove after[after.size - 1].parent == parent and identical(after[after.size - 1].span, span)
    with_children = with_spans(list + [entry_for(list, span, parent)], span.children, 0, list.size)
    pending_siblings(with_children, before, siblings, from + 1, parent, after[..after.size - 1])
  }
}

// Whether these are all the children of a parent that come before end, each just once.
spec fn are_children(children: [Int], list: [Entry], parent: Int, end: Int) -> Bool {
  end <= list.size
    and (every child in children { 1 <= child < end and list[child].parent == parent })
    and (every child in 1..end { list[child].parent != parent or children.has(child) })
    and every j in 0..children.size {
      every i in 0..j { children[i] < children[j] }
    }
}
