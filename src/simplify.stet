// Removes the small steps from shapes, by growing them into room that nothing else uses. No text
// moves for this.
import ./ceiling { Ceiling }
import ./edge { Edge, Step, reach_at }
import ./heirs { Difference, Heritage }
import ./listing { Entry, is_child }
import ./overflow
import ./room
import ./shape {
  Shape, Side, are_all_stacked, are_within, has_headroom, hold_their_spans, is_at_least, is_beyond,
  keep_the_rules,
}
import ./smoothing
import ./text { Fragment }
import ./tight { TightShapes }
import ./tree { Item, Tree, is_whole_node }

part proofs/plan, proofs/simplify

// The near sides of the items that a step could run into. Margins are shared, so a step keeps its
// own margin from the items, and only has to stay out of theirs.
type Facing { items: Edge, margins: Edge }

// What a span's steps have to keep from the items that face them, and from its parent's outline.
type Clearance { margin: Int, standoff: Int }

// Parents go first, so that a child can use the room that its parent has gained.
pub fn simplify(
  take tight: TightShapes,
  fragments: [Fragment],
  tree: Tree,
  min_step: Int,
) -> List<Shape> {
  proved require tree.has_nodes(fragments.size)
    and text.is_well_formed(fragments)
    and tight.is_whole(tree.list, fragments)
    and keep_the_rules(tight.complete, tree.list, fragments)
  claim keep_the_rules(result, tree.list, fragments)

  spec plan = Plan {
    list: tree.list,
    fragments,
    tight: tight.complete,
    differences: tight.differences,
  }

  // The rules are about every span's shape, but an heir has none in shapes until its parent hands
  // it down. So the proof follows a second list, complete, in which a waiting heir has its tight
  // shape. The two lists grow alike, and are the same at the end.
  var TightShapes { shapes, differences, complete } = take tight
  var heritages = Map<Int, Heritage>()

  // Smoothing loses a span's tight shape, so it's copied first. An heir's comes from its parent.
  for at in 0..shapes.size {
    invariant every i in 0..at {
      if differences.has(i) {
        heritages.get(i) is some(found) and found.is_for(shapes[i], shapes[i])
      }
    }

    if differences.has(at) { heritages[at] = Heritage(shapes[at]) }
  }

  for at, node in tree.nodes {
    // Only the heirs of this node and later ones have yet to get their shapes.
    invariant keep_the_rules(complete, tree.list, fragments)
      and plan.is_at(at, shapes, complete, heritages)

    if differences.get(at) is some(difference) and heritages.swap_remove(at) is some(found) {
      var heritage = take found
      heir = difference.heir
      shapes[heir] =
        heritage.hand_down(difference, shapes[at], min_step, proof_only(plan.tight), proof_only(at))
      proof heir_keeps_the_rules(plan, complete, difference, shapes[heir], at)
      complete = proof_only(complete.with_item_at(heir, shapes[heir]))
      if differences.has(heir) { heritages[heir] = heritage }
    }

    prove plan.is_at(at + 1, shapes, complete, heritages)
    if node.items.all(item => item is :fragment(_)) { continue }
    for side in Side.all {
      invariant keep_the_rules(complete, tree.list, fragments)
        and plan.is_at(at + 1, shapes, complete, heritages)

      spec (shapes_before, complete_before) = (shapes, complete)
      smooth_side(edit shapes, edit complete, fragments, tree, at, side, min_step)
      proof smoothing_keeps_plan(
        plan, shapes_before, complete_before, shapes, complete, heritages, at,
      )
    }
  }

  prove identical(shapes, complete)
  shapes
}

// Smooths one side of a node's children. In any column they're stacked in reading order, so a top
// edge can only run into the bottoms of earlier items, and a bottom edge into the tops of later
// ones. So the items are taken in the order that meets those first.
fn smooth_side(
  edit shapes: [Shape],
  edit complete: ProofOnly<List<Shape>>,
  fragments: [Fragment],
  tree: Tree,
  at: Int,
  side: Side,
  min_step: Int,
) {
  require 0 <= at < tree.nodes.size
  proved require tree.has_nodes(fragments.size)
    and text.is_well_formed(fragments)
    and keep_the_rules(complete, tree.list, fragments)
    and heirs.share_children(shapes, complete, tree.list, at)
    and identical(shapes[at], complete[at])
  claim keep_the_rules(complete, tree.list, fragments)
  claim have_children_grown(old shapes, old complete, shapes, complete, tree.list, at)

  node = tree.nodes[at]
  prove is_whole_node(node, tree.list, at)
  parent = if at == 0 { none } else { some(Ceiling(shapes[at].edge(side))) }
  items = if side is :top { copy node.items } else { node.items.reversed() }
  prove every i in 0..items.size { items[i].is_in(tree.list, at) }
  proof items_meet_in_order(node.items, items, tree.list, at, side)
  var facing = Facing { items: Edge(), margins: Edge() }
  for done, item in items {
    invariant if parent is some(outer) { outer.steps == complete[at].steps(side) }
    invariant keep_the_rules(complete, tree.list, fragments)
    invariant have_children_grown(old shapes, old complete, shapes, complete, tree.list, at)
    invariant every i in 0..complete.size {
      complete[i].steps(side.opposite()) == (old complete)[i].steps(side.opposite())
    }

    invariant every i in 0..done {
      is_behind(facing, old complete, tree.list, fragments, items[i], side.opposite())
    }

    spec faced = facing
    match item {
      :fragment(index) => facing.items.cover(side.opposite().of(fragments[index].box()))
      :node(child) => {
        spec before = complete
        prove is_whole_node(tree.nodes[child], tree.list, child)
        proof child_is_inside(complete, tree.list, fragments, at, child, side)
        margin = Int(tree.nodes[child].margin.width)
        clearance = Clearance { margin, standoff: node.standoff(tree.nodes[child]) }
        smooth_edge(edit shapes[child].edge(side), facing, parent, clearance, min_step)
        complete = proof_only(complete.with_item_at(child, shapes[child]))
        proof smoothing_keeps_spans(before, complete, tree.list, fragments, at, child, side)
        prove every other: Item {
          if is_met_first(tree.list, at, other, item, side) {
            is_behind(facing, before, tree.list, fragments, other, side.opposite())
          }
        } by {
          prove items[..done].has(other)
          prove is_behind(facing, old complete, tree.list, fragments, other, side.opposite())
        }

        proof smoothing_keeps_stacks(
          before, complete, tree.list, fragments, at, child, side, facing,
        )
        shape.add_edge(edit facing.items, shapes[child].edge(side.opposite()), 0)
        if margin > 0 {
          proof shape.headroom_is_enough(shapes[child].steps(side.opposite()), margin)
          shape.add_edge(edit facing.margins, shapes[child].edge(side.opposite()), margin)
        }
      }
    }

    prove every i in 0..done + 1 {
      is_behind(facing, old complete, tree.list, fragments, items[i], side.opposite())
    } by {
      if i < done {
        stays_behind(faced, facing, old complete, tree.list, fragments, items[i], side.opposite())
      }
    }
  }
}

// This is inline since most edges have one step, and the call would cost more than the test.
inline fn smooth_edge(
  edit own: Edge,
  facing: Facing,
  parent: Ceiling?,
  clearance: Clearance,
  min_step: Int,
) {
  proved require clearance.fits_measure_limit()
    and if parent is some(outer) { is_beyond(outer.steps, own.steps, clearance.standoff) }
  claim is_pushed_out((old own).steps, own.steps)
  claim if has_headroom((old own).steps) { has_headroom(own.steps) }
  claim if parent is some(outer) { is_beyond(outer.steps, own.steps, clearance.standoff) }
  claim stops_short((old own).steps, own.steps, facing, clearance.margin)

  steps = own.list()
  if steps.size < 2 { return }

  var limits = List<Int>()
  for done, step in steps {
    invariant limits.size == done
      and every i in 0..done { is_limit(limits[i], own.steps[i], facing, parent, clearance) }

    limits.push(limit_of(step, facing, parent, clearance))
  }

  smoothing.smooth(edit own, min_step, limits)
  proof if has_headroom((old own).steps) { smoothing_keeps_headroom((old own).steps, own.steps) }
}

// Returns how far out a step can go, clear of what faces it and well inside its parent.
fn limit_of(step: Step, facing: Facing, parent: Ceiling?, clearance: Clearance) -> Int {
  require step.left < step.right
  proved require step.fits_step_bound() and clearance.fits_measure_limit()
  claim is_limit(result, step, facing, parent, clearance)

  Clearance { margin, standoff } = clearance
  var limit = Int.max_value()
  for other in facing.items.over(step.left - margin, step.right + margin) {
    limit = min(limit, -other.reach - margin)
  }

  for other in facing.margins.over(step.left, step.right) { limit = min(limit, -other.reach) }
  if parent is some(outer)
      and outer.least_reach(step.left - standoff, step.right + standoff) is some(reach) {
    limit = min(limit, reach - standoff)
  }

  limit
}
