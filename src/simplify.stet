// Removes the small steps from shapes, by growing them into room that nothing else uses. No text
// moves for this.
import ./edge { Edge, Step }
import ./shape { Shape, Side }
import ./text { Fragment }
import ./tree { Item, Tree }

// Parents go first, so that a child can use the room that its parent has gained.
pub fn simplify(edit shapes: [Shape], fragments: [Fragment], tree: Tree, min_step: Int) {
  for at, node in tree.nodes {
    if node.items.all(item => item is :fragment(_)) { continue }
    for side in Side.all {
      parent = if at == 0 { none } else { some(copy shapes[at].edge(side)) }
      items = if side is :top { copy node.items } else { node.items.reversed() }
      smooth_side(edit shapes, fragments, items, side, parent, node.padding, min_step)
    }
  }
}

// Smooths one side of some siblings. In any column they're stacked in reading order, so a top edge
// can only run into the bottoms of earlier items, and a bottom edge into the tops of later ones.
// items is in the order that meets those first.
fn smooth_side(
  edit shapes: [Shape],
  fragments: [Fragment],
  items: [Item],
  side: Side,
  parent: Edge?,
  padding: Int,
  min_step: Int,
) {
  var facing = Edge()
  for item in items {
    match item {
      :fragment(index) => facing.cover(side.opposite().of(fragments[index].box()))
      :node(child) => {
        shapes[child].edge(side).smooth(min_step, step => limit_of(step, facing, parent, padding))
        for step in shapes[child].edge(side.opposite()).steps { facing.cover(step) }
      }
    }
  }
}

// Returns how far out a step can go, short of what faces it and inside its parent's padding.
fn limit_of(step: Step, facing: Edge, parent: Edge?, padding: Int) -> Int {
  var limit = Int.max_value()
  for other in facing.over(step.left, step.right) { limit = min(limit, -other.reach) }
  if parent is some(edge) {
    for other in edge.over(step.left - padding, step.right + padding) {
      limit = min(limit, other.reach - padding)
    }
  }

  limit
}
