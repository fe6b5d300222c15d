// Removes the small steps from shapes, by growing them into room that nothing else uses. No text
// moves for this.
import ./edge { Edge, Step, reach_at }
import ./listing { Entry, is_child }
import ./room
import ./shape {
  Shape, Side, are_all_stacked, hold_their_spans, is_at_least, is_beyond, keep_the_rules,
}
import ./text { Fragment }
import ./tree { Item, Tree, is_whole_node }

part proofs/simplify

// Parents go first, so that a child can use the room that its parent has gained.
pub fn simplify(edit shapes: [Shape], fragments: [Fragment], tree: Tree, min_step: Int) {
  proved require tree.has_nodes(fragments.size)
    and text.is_well_formed(fragments)
    and keep_the_rules(shapes, tree.list, fragments)
  claim keep_the_rules(shapes, tree.list, fragments)

  for at, node in tree.nodes {
    if node.items.all(item => item is :fragment(_)) { continue }
    for side in Side.all {
      smooth_side(edit shapes, fragments, tree, at, side, min_step)
    }
  }
}

// Smooths one side of a node's children. In any column they're stacked in reading order, so a top
// edge can only run into the bottoms of earlier items, and a bottom edge into the tops of later
// ones. So the items are taken in the order that meets those first.
fn smooth_side(
  edit shapes: [Shape],
  fragments: [Fragment],
  tree: Tree,
  at: Int,
  side: Side,
  min_step: Int,
) {
  require 0 <= at < tree.nodes.size
  proved require tree.has_nodes(fragments.size)
    and text.is_well_formed(fragments)
    and keep_the_rules(shapes, tree.list, fragments)
  claim keep_the_rules(shapes, tree.list, fragments)

  node = tree.nodes[at]
  prove is_whole_node(node, tree.list, at)
  parent = if at == 0 { none } else { some(copy shapes[at].edge(side)) }
  items = if side is :top { copy node.items } else { node.items.reversed() }
  prove every i in 0..items.size { items[i].is_in(tree.list, at) }
  proof items_meet_in_order(node.items, items, tree.list, at, side)
  var facing = Edge()
  for done, item in items {
    invariant if parent is some(outer) { outer.steps == shapes[at].steps(side) }
    invariant every i in 0..shapes.size {
      shapes[i].steps(side.opposite()) == (old shapes)[i].steps(side.opposite())
    }

    invariant every i in 0..done {
      is_behind(facing.steps, old shapes, fragments, items[i], side.opposite())
    }

    spec faced = facing
    match item {
      :fragment(index) => facing.cover(side.opposite().of(fragments[index].box()))
      :node(child) => {
        spec before = shapes
        proof child_is_inside(shapes, tree.list, fragments, at, child, side)
        standoff = node.standoff(tree.nodes[child])
        smooth_edge(edit shapes[child].edge(side), facing, parent, standoff, min_step)
        proof smoothing_keeps_spans(before, shapes, tree.list, fragments, at, child, side)
        prove every other: Item {
          if is_met_first(tree.list, at, other, item, side) {
            is_behind(facing.steps, before, fragments, other, side.opposite())
          }
        } by {
          prove items[..done].has(other)
          prove is_behind(facing.steps, old shapes, fragments, other, side.opposite())
          unfold is_behind(facing.steps, old shapes, fragments, other, side.opposite())
        }

        proof smoothing_keeps_stacks(
          before, shapes, tree.list, fragments, at, child, side, facing.steps,
        )
        shape.add_edge(edit facing, shapes[child].edge(side.opposite()), 0)
      }
    }

    prove every i in 0..done + 1 {
      is_behind(facing.steps, old shapes, fragments, items[i], side.opposite())
    } by {
      unfold is_behind(faced.steps, old shapes, fragments, items[i], side.opposite())
      unfold is_behind(facing.steps, old shapes, fragments, items[i], side.opposite())
    }
  }
}

fn smooth_edge(edit own: Edge, facing: Edge, parent: Edge?, padding: Int, min_step: Int) {
  proved require 0 <= padding < 1 << 31
    and if parent is some(outer) { is_beyond(outer.steps, own.steps, padding) }
  claim is_pushed_out((old own).steps, own.steps)
  claim if parent is some(outer) { is_beyond(outer.steps, own.steps, padding) }
  claim stops_short((old own).steps, own.steps, facing.steps)

  if own.size() < 2 { return }

  var limits = List<Int>()
  for done in 0..own.size() {
    invariant limits.size == done
      and every i in 0..done { is_limit(limits[i], own.steps[i], facing, parent, padding) }

    limits.push(limit_of(own.step(done), facing, parent, padding))
  }

  own.smooth(min_step, limits)
}

// Returns how far out a step can go, short of what faces it and inside its parent's padding.
fn limit_of(step: Step, facing: Edge, parent: Edge?, padding: Int) -> Int {
  require step.left < step.right and padding >= 0
  proved require step.is_near() and padding < 1 << 31
  claim is_limit(result, step, facing, parent, padding)

  var limit = Int.max_value()
  for other in facing.over(step.left, step.right) { limit = min(limit, -other.reach) }
  if parent is some(outer) {
    for other in outer.over(step.left - padding, step.right + padding) {
      limit = min(limit, other.reach - padding)
    }
  }

  limit
}
