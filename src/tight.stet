// Makes each span's tight shape, which covers just what the span needs. simplify.stet then fills in
// its small steps.
import ./builder { Builder, is_union }
import ./edge { further }
import ./geometry { Rect }
import ./heirs { Difference, Sharing }
import ./listing { Entry, is_child }
import ./overflow
import ./room
import ./shape {
  Shape, Side, adds_no_more, are_all_stacked, are_in_turn, are_stacked, are_within, box_reach,
  has_headroom, have_headroom, headroom_is_enough, hold_their_spans, holds_span, is_at_least,
  item_reach, margin_between,
}
import ./text { Fragment, space_between }
import ./tree { Item, Tree, every_item_is_listed, is_whole_node }

part proofs/parts, proofs/stacking, proofs/tight

// The tight shape of each node. The first node isn't a span, so its shape is empty.
pub data TightShapes {
  shapes: List<Shape>,  // An heir's is empty here, since its parent has taken it over.
  differences: Map<Int, Difference>,  // There's one for each node that has an heir.
  complete: ProofOnly<List<Shape>>,  // This is the same list, but has the heirs' shapes too.
}

// A fragment or a space, numbered as in room.stet.
pub type Piece { number: Int, box: Rect }

// Children go first, so that a parent can add their shapes to its own, or take one over.
pub fn tight_shapes(fragments: [Fragment], tree: Tree, sharing: Sharing) -> TightShapes {
  proved require tree.has_nodes(fragments.size) and text.is_well_formed(fragments)
  claim result.is_whole(tree.list, fragments)
  claim hold_their_spans(result.complete, tree.list, fragments) and have_headroom(result.complete)
  claim if room.has_room(tree.list, fragments) {
    are_all_stacked(result.complete, tree.list, fragments)
  }

  var shapes = List.filled(tree.nodes.size, Shape()), slivers = List<Piece>()
  var differences = Map<Int, Difference>()
  spec var complete: [Shape] = shapes
  for at in reverse 1..tree.nodes.size {
    // A sliver's number says which spans hold it, so a shape only takes in its own.
    invariant are_pieces(slivers, fragments)
    invariant complete.size == shapes.size and are_ready(complete, tree.list, fragments, at)
    invariant every i in at..complete.size {
      holds_span(complete[i], complete, tree.list, fragments, i)
    }

    // No shape goes further than its text needs, which is what keeps it off its siblings.
    invariant are_ready(shapes, tree.list, fragments, at)
    invariant are_kept(shapes, differences, complete, tree.list, fragments, at)

    spec (given, noted) = (shapes, differences)
    if heirs.heir_of(at, tree, shapes, sharing) is some(heir) {
      differences[at] = heirs.take_over(at, heir, fragments, tree, edit shapes, edit slivers)
    } else {
      shapes[at] = tight_shape(at, fragments, tree, shapes, edit slivers)
    }

    proof shape_is_added(given, noted, complete, shapes, differences, tree.list, fragments, at)
    spec complete = complete.with_item_at(at, shapes[at])
  }

  proof if room.has_room(tree.list, fragments) {
    tight_shapes_are_stacked(complete, tree.list, fragments)
  }

  prove every at in 1..complete.size {
    has_headroom(complete[at].top.steps) and has_headroom(complete[at].bottom.steps)
  } by {
    tight_shape_has_headroom(complete[at], tree.list, fragments, at, :top)
    tight_shape_has_headroom(complete[at], tree.list, fragments, at, :bottom)
  }

  TightShapes { shapes, differences, complete: proof_only(complete) }
}

// Makes a node's shape from its items, given the shapes of its children.
pub fn tight_shape(
  at: Int,
  fragments: [Fragment],
  tree: Tree,
  shapes: [Shape],
  edit slivers: List<Piece>,
) -> Shape {
  require 1 <= at < tree.nodes.size
  proved require tree.has_nodes(fragments.size) and text.is_well_formed(fragments)
  proved require shapes.size == tree.nodes.size
    and every i in 0..shapes.size { shapes[i].is_solid() }
  proved require every i in at + 1..shapes.size { is_tight(shapes[i], tree.list, fragments, i) }
  proved require are_pieces(slivers, fragments)
  claim is_tight(result, tree.list, fragments, at) and are_pieces(slivers, fragments)
  claim result.is_solid() and holds_span(result, shapes, tree.list, fragments, at)

  node = tree.nodes[at]
  var builder = Builder()
  for done, item in node.items {
    // Each item so far is held by the part that it went into.
    invariant every i in 0..done {
      any part in builder.parts() {
        part.holds_item(node.items[i], node.items[i].standoff(tree.list, at), shapes, fragments)
      }
    }

    edit part = builder.part_for(fragments[item.start(tree.nodes)].line)
    spec before = part
    add_item(edit part, item, at, fragments, tree, shapes, edit slivers)
    proof growing_keeps_items(before, part, tree.list, at, shapes, fragments)
  }

  spec parts = builder.parts()
  var shape = builder.finish()
  proof union_is_tight(shape, parts, tree.list, fragments, at)
  prove every item in node.items {
    shape.holds_item(item, item.standoff(tree.list, at), shapes, fragments)
  } by {
    union_holds_item(shape, parts, item, item.standoff(tree.list, at), shapes, fragments)
  }

  if node.padding > 0 {
    spec before = shape
    add_slivers(edit shape, edit slivers, at, fragments, tree)
    proof growing_keeps_items(before, shape, tree.list, at, shapes, fragments)
  }

  prove every item: Item {
    if item.is_in(tree.list, at) { node.items.has(item) }
  } by {
    every_item_is_listed(node.items, tree.list, at, item)
  }

  shape
}

// Adds one of a node's items, and the space before it if that's inside the node too.
fn add_item(
  edit shape: Shape,
  item: Item,
  at: Int,
  fragments: [Fragment],
  tree: Tree,
  shapes: [Shape],
  edit slivers: List<Piece>,
) {
  require 1 <= at < tree.nodes.size
  proved require tree.has_nodes(fragments.size)
    and text.is_well_formed(fragments)
    and item.is_in(tree.list, at)
  proved require shape.is_solid()
    and shapes.size == tree.nodes.size
    and every i in 0..shapes.size { shapes[i].is_solid() }
  proved require is_tight(shape, tree.list, fragments, at)
    and every i in at + 1..shapes.size { is_tight(shapes[i], tree.list, fragments, i) }
  proved require are_pieces(slivers, fragments)
  claim is_tight(shape, tree.list, fragments, at) and are_pieces(slivers, fragments)
  claim shape.is_solid()
    and (old shape).grows_to(shape)
    and shape.holds_item(item, item.standoff(tree.list, at), shapes, fragments)

  node = tree.nodes[at]
  prove is_whole_node(node, tree.list, at) and listing.is_below_parent(tree.list, at)
  start = item.start(tree.nodes)
  if start > node.start and fragments[start - 1].line == fragments[start].line {
    space = space_between(fragments[start - 1], fragments[start])
    add_piece(edit shape, Piece { number: 2 * start - 1, box: space }, node.padding, edit slivers)
    proof piece_keeps_tight(old shape, shape, tree.list, fragments, at, 2 * start - 1, space)
  }

  spec before = shape
  match item {
    :fragment(index) => {
      box = fragments[index].box()
      add_piece(edit shape, Piece { number: 2 * index, box }, node.padding, edit slivers)
      proof piece_keeps_tight(before, shape, tree.list, fragments, at, 2 * index, box)
    }
    :node(child) => {
      standoff = node.standoff(tree.nodes[child])
      proof tight_shape_has_headroom(shapes[child], tree.list, fragments, child, :top)
      proof tight_shape_has_headroom(shapes[child], tree.list, fragments, child, :bottom)
      proof headroom_is_enough(shapes[child].top.steps, standoff)
      shape.add_shape(shapes[child], standoff)
      proof child_keeps_tight(before, shape, shapes[child], tree.list, fragments, at, child)
    }
  }
}

// A sliver is a piece with no area and no padding. It adds nothing to a shape, but the padding of a
// span further out still has to go around it, so it's kept for that.
fn add_piece(edit shape: Shape, piece: Piece, padding: Int, edit slivers: List<Piece>) {
  spec box = piece.box
  proved require shape.is_solid() and overflow.is_text_box(box) and overflow.is_size(padding)
  spec is_sliver = padding == 0 and (box.left == box.right or box.top == box.bottom)
  claim slivers == if is_sliver { old slivers + [piece] } else { old slivers }
  claim every side: Side, x: Int {
    shape.reach_at(side, x) == further(
      (old shape).reach_at(side, x),
      if is_sliver { none } else { box_reach(box, padding, side, x) },
    )
  }

  claim shape.is_solid() and (old shape).grows_to(shape)

  if padding == 0 and (piece.box.left == piece.box.right or piece.box.top == piece.box.bottom) {
    slivers.push(piece)
  } else {
    shape.add_box(piece.box, padding)
  }
}

// Pads the slivers inside a node, and takes them off the list. They're the last ones there, since
// the nodes inside it were the last to get their shapes.
fn add_slivers(
  edit shape: Shape,
  edit slivers: List<Piece>,
  at: Int,
  fragments: [Fragment],
  tree: Tree,
) {
  require 1 <= at < tree.nodes.size
  proved require tree.has_nodes(fragments.size) and tree.nodes[at].padding > 0
  proved require shape.is_solid()
    and is_tight(shape, tree.list, fragments, at)
    and are_pieces(slivers, fragments)
  claim shape.is_solid()
    and is_tight(shape, tree.list, fragments, at)
    and are_pieces(slivers, fragments)
  claim (old shape).grows_to(shape)

  node = tree.nodes[at]
  var inside = List<Piece>()
  while slivers.last() is some(sliver) and 2 * node.start <= sliver.number < 2 * node.end - 1 {
    inside.push(sliver)
    slivers.pop()
  }

  if inside.is_empty() { return }

  // Siblings come in any order, and a shape is built in reading order.
  inside.sort_by(sliver => sliver.number)
  var builder = Builder()
  for sliver in inside {
    invariant are_tight(builder.parts(), tree.list, fragments, at)

    edit part = builder.part_for(fragments[sliver.number / 2].line)
    spec before = part
    part.add_box(sliver.box, node.padding)
    proof piece_keeps_tight(before, part, tree.list, fragments, at, sliver.number, sliver.box)
  }

  spec parts = builder.parts()
  around = builder.finish()
  proof union_is_tight(around, parts, tree.list, fragments, at)
  shape.add_shape(around, 0)
  proof adding_keeps_tight(old shape, around, shape, tree.list, fragments, at)
}
