// Lets a chain of spans with no padding share one shape.
//
// Such a span has nearly the same shape as its largest child, and on a long line that can be
// thousands of steps. So the span takes the child's shape over, and only what it changes is noted.
// Spans are simplified from the outside in, and each then hands the shape back to that child, its
// heir, with the dents already filled.
import ./dents { DentedEdge }
import ./edge { Edge, Step, reach_at }
import ./listing { Entry, is_child }
import ./shape { Shape, Side, adds_no_more, growing_keeps_item, holds_span, is_at_least }
import ./text { Fragment }
import ./tight { Piece, are_pieces, are_ready, child_keeps_tight, is_tight, tight_shape }
import ./tree { Item, Node, Tree, every_item_is_listed }

part proofs/heirs

// When a span has an heir. The outlines are the same either way, and only tests choose.
pub type Sharing = off | where_it_pays | always

// How an heir's shape differs from its parent's.
pub data Difference {
  heir: Int,
  columns: Edge,  // These have the parent's other items in them, or their margins.
  patch: Shape,   // This is the heir's shape in those columns.
}

// A span's tight shape, as it's handed down.
pub data Heritage { top: DentedEdge, bottom: DentedEdge }

pub fn Heritage.new(tight: Shape) -> Heritage {
  claim result.is_for(tight, tight)

  Heritage { top: DentedEdge(tight.top), bottom: DentedEdge(tight.bottom) }
}

// Returns the child whose shape a span should take over, if there is one.
pub fn heir_of(at: Int, tree: Tree, shapes: [Shape], sharing: Sharing) -> Int? {
  require 1 <= at < tree.nodes.size
  proved require shapes.size == tree.nodes.size == tree.list.size
    and tree.has_nodes(tree.list[0].end)
  claim if result is some(heir) { can_inherit(tree.list, at, heir) }

  node = tree.nodes[at]
  if node.padding > 0 or sharing is :off { return none }
  for item in node.items {
    :node(child) = item else continue
    if tree.nodes[child].margin.width > 0 { continue }
    if sharing is :always or is_worth_sharing(node, tree.nodes[child], shapes[child]) {
      return child
    }
  }

  none
}

// Sharing takes several times as long as copying, for each step that the two shapes don't share.
fn is_worth_sharing(node: Node, child: Node, tight: Shape) -> Bool {
  proved require 0 <= node.start <= child.start <= child.end <= node.end

  (own, all) = (child.end - child.start, node.end - node.start)
  tight.is_long() and all - own <= all / 8
}

// Makes a node's shape by adding the rest of its items to its heir's, and returns what changed.
pub fn take_over(
  at: Int,
  heir: Int,
  fragments: [Fragment],
  tree: Tree,
  edit shapes: List<Shape>,
  edit slivers: List<Piece>,
) -> Difference {
  proved require tree.has_nodes(fragments.size) and text.is_well_formed(fragments)
  proved require can_inherit(tree.list, at, heir)
    and are_ready(shapes, tree.list, fragments, at + 1)
    and are_pieces(slivers, fragments)
  claim are_pieces(slivers, fragments) and result.heir == heir
  claim are_ready(shapes, tree.list, fragments, at)
  claim every i in 0..shapes.size {
    i == at or i == heir or identical(shapes[i], (old shapes)[i])
  }

  claim holds_span(shapes[at], old shapes, tree.list, fragments, at)
  claim result.is_for((old shapes).with_item_at(at, shapes[at]), tree.list, fragments, at)

  // This leaves the heir's shape empty, so tight_shape adds up just the other items.
  var shape = replace(edit shapes[heir], Shape())
  rest = tight_shape(at, fragments, tree, shapes, edit slivers)
  difference = Difference(heir, shape, rest, tree.nodes[at], fragments)
  shape.add_shape(rest, 0)
  proof shape_is_taken_over(
    old shapes,
    shapes,
    rest,
    shape,
    difference,
    tree.nodes[at].items,
    tree.list,
    fragments,
    at,
  )
  shapes[at] = shape
  difference
}

// Notes the columns of an heir's shape that its parent will change by adding the rest of its items.
fn Difference.new(
  heir: Int,
  tight: Shape,
  rest: Shape,
  node: Node,
  fragments: [Fragment],
) -> Difference {
  proved require text.is_well_formed(fragments) and every item in node.items {
    if item is :fragment(index) { 0 <= index < fragments.size }
  }

  claim result.heir == heir and result.has_patch_of(tight)
  claim every x: Int {
    if rest.top.has_column(x) { result.columns.has_column(x) }
  }

  claim every item in node.items { result.has_fragment(item, fragments) }

  var columns = Edge()
  steps = rest.top.list()
  for done, step in steps {
    invariant every x: Int {
      if reach_at(steps[..done], x) is not none { columns.has_column(x) }
    }

    columns.cover(Step { ..step, reach: 0 })
  }

  // A fragment with no height adds nothing to the shape, but a step still mustn't pass it.
  for done, item in node.items {
    invariant every i in 0..done { has_fragment(columns, node.items[i], fragments) }

    if item is :fragment(index) {
      box = fragments[index].box()
      columns.cover(Step { left: box.left, right: box.right, reach: 0 })
    }
  }

  var patch = Shape()
  runs = columns.list()
  for done, run in runs {
    invariant every side: Side, x: Int {
      if reach_at(runs[..done], x) is not none {
        patch.reach_at(side, x) == tight.reach_at(side, x)
      }
    }

    patch.top.paste(tight.top, run.left, run.right)
    patch.bottom.paste(tight.bottom, run.left, run.right)
  }

  Difference { heir, columns, patch }
}

// Turns a span's heritage into its heir's, and returns a shape for the heir that will be simplified
// just as its tight one would. parent is the span's finished shape.
pub fn Heritage.hand_down(
  edit self,
  difference: Difference,
  parent: Shape,
  min_step: Int,
  tight: ProofOnly<List<Shape>>,
  at: ProofOnly<Int>,
) -> Shape {
  proved require 0 <= at < tight.size
    and 0 <= difference.heir < tight.size
    and @is_for(tight[at], parent)
    and difference.leads(tight[at], tight[difference.heir])
  claim @is_for(tight[difference.heir], result)
  claim is_filled(tight[difference.heir], result, parent, difference.columns)

  // Outside those columns the heir has no neighbors, so only its parent could stop a dent's
  // filling.
  Difference { columns, patch, .. } = difference
  @top.paste(patch.top, columns)
  @top.fill(parent.top, except: columns, min_step)
  @bottom.paste(patch.bottom, columns)
  @bottom.fill(parent.bottom, except: columns, min_step)
  Shape { top: @top.filled, bottom: @bottom.filled }
}
