// The caller's spans, checked and laid out flat, so that no later step has to recurse.
import ./text { max_measure }

// Covers the fragments from start up to, but not including, end. Its outline stays at least padding
// away from its own fragments and from its children's outlines.
pub data Span { start: Int, end: Int, padding: Int = 0, children: List<Span> = [] }

// Whether neither a span nor any span inside it has padding.
pub spec fn Span.is_unpadded(self) -> Bool {
  @padding == 0 and every child in @children { child.is_unpadded() }
}

pub type SpanProblem = empty | out_of_bounds | overlaps_sibling | bad_padding

// index counts the spans in the order they were given, with each parent before its children.
pub data BadSpan { index: Int, problem: SpanProblem }

pub BadSpan is Shown {
  fn text(self) -> Text {
    reason = match @problem {
      :empty => "covers no fragments"
      :out_of_bounds => "reaches outside its parent, or outside the text"
      :overlaps_sibling => "shares a fragment with one of its siblings"
      :bad_padding => "has a padding that's negative or beyond {max_measure}"
    }

    "span {@index} {reason}"
  }
}

// How many spans are around a place in the text, and the sum of their paddings.
pub data Level { depth: Int, padding: Int }

pub const outside = Level { depth: 0, padding: 0 }

// Something directly inside a node, by its index among the fragments or the nodes.
pub type Item = fragment(Int) | node(Int)

pub data Node {
  start: Int,
  end: Int,
  padding: Int,
  level: Level,            // This includes the node itself.
  items: List<Item> = [],  // These are in reading order.
}

// The index of an item's first fragment.
pub fn Item.start(self, nodes: [Node]) -> Int {
  match self {
    :fragment(index) => index
    :node(at) => nodes[at].start
  }
}

pub data Tree {
  // The first node stands for the whole text. The spans follow, each parent before its children.
  nodes: List<Node>,
  // For each fragment, the spans around it.
  around: List<Level>,
  // For each fragment, the spans that are around both it and the one before it.
  shared: List<Level>,
}

pub spec fn Tree.is_unpadded(self) -> Bool {
  (every level in @around { level.padding == 0 }) and every level in @shared { level.padding == 0 }
}

// The padding of the spans that end or begin between this fragment and the one before it.
pub fn Tree.padding_before(self, index: Int) -> Int {
  @around[index - 1].padding + @around[index].padding - 2 * @shared[index].padding
}

type Pending { span: read Span, parent: Int }

pub fn flatten(spans: [Span], fragment_count: Size) -> Tree fails BadSpan {
  spec is_unpadded = every span in spans { span.is_unpadded() }
  claim if succeeds and is_unpadded { result.is_unpadded() }

  var nodes: List<Node> = [Node { start: 0, end: fragment_count, padding: 0, level: outside }]
  var children: List<List<Int>> = [[]]
  var pending = List<Pending>()
  for span in reverse spans { pending.push(Pending { span, parent: 0 }) }
  while pending.pop() is some(next) {
    invariant if is_unpadded {
      every waiting in pending { waiting.span.is_unpadded() }
    }

    invariant if is_unpadded {
      every node in nodes { node.level.padding == 0 }
    }

    at = nodes.size
    nodes.push(node_inside(nodes[next.parent], next.span, at - 1))
    children.push([])
    children[next.parent].push(at)
    for span in reverse next.span.children { pending.push(Pending { span, parent: at }) }
  }

  for at in 0..nodes.size { nodes[at].items = items_of(nodes[at], children[at], nodes) }
  with_levels(nodes, fragment_count)
}

fn node_inside(parent: Node, span: Span, index: Int) -> Node fails BadSpan {
  // An empty span would have no place of its own: at a line break, it could be on either line.
  if span.start >= span.end { fail BadSpan { index, problem: :empty } }
  if span.start < parent.start or span.end > parent.end {
    fail BadSpan { index, problem: :out_of_bounds }
  }

  if span.padding < 0 or span.padding > max_measure {
    fail BadSpan { index, problem: :bad_padding }
  }

  level = Level { depth: parent.level.depth + 1, padding: parent.level.padding + span.padding }
  Node { start: span.start, end: span.end, padding: span.padding, level }
}

// Returns a node's children, along with the fragments that none of them covers.
fn items_of(node: Node, children: [Int], nodes: [Node]) -> List<Item> fails BadSpan {
  var items = List<Item>(), next = node.start
  for child in children.sorted_by(at => nodes[at].start) {
    if nodes[child].start < next {
      fail BadSpan { index: child - 1, problem: :overlaps_sibling }
    }

    for index in next..nodes[child].start { items.push(:fragment(index)) }
    items.push(:node(child))
    next = nodes[child].end
  }

  for index in next..node.end { items.push(:fragment(index)) }
  items
}

fn with_levels(take nodes: List<Node>, fragment_count: Size) -> Tree {
  claim if every node in old nodes { node.level.padding == 0 } { result.is_unpadded() }

  var around = List.filled(fragment_count, outside), shared = List.filled(fragment_count, outside)
  for node in nodes {
    for item in node.items {
      start = item.start(nodes)
      if item is :fragment(_) { around[start] = node.level }
      if start > node.start { shared[start] = node.level }
    }
  }

  Tree { nodes, around, shared }
}
