// The least shape that each span needs.
import ./edge { Edge, Step }
import ./geometry { Rect }
import ./text { Fragment, space_between }
import ./tree { Node, Tree }

// Everything between two edges, which cover the same columns. So a shape has no holes, and it joins
// its lines wherever one is above another.
pub data Shape {
  top: Edge,
  bottom: Edge,
  // Boxes with no area. They aren't in the edges, but a parent's padding still has to go around
  // them.
  slivers: List<Rect> = [],
}

pub fn Shape.new() -> Shape { Shape { top: Edge(), bottom: Edge() } }

pub type Side = top | bottom

pub fn Side.opposite(self) -> Side {
  if self is :top { :bottom } else { :top }
}

// This side of a box, as a step.
pub fn Side.of(self, box: Rect) -> Step {
  Step { left: box.left, right: box.right, reach: if self is :top { -box.top } else { box.bottom } }
}

pub fn Shape.edge(self, side: Side) -> edit Edge {
  if side is :top { @top } else { @bottom }
}

fn Shape.add_box(edit self, box: Rect, padding: Int) {
  if padding == 0 and (box.left == box.right or box.top == box.bottom) {
    @slivers.push(box)
  } else {
    for side in Side.all { @edge(side).cover(padded(side.of(box), padding)) }
  }
}

fn Shape.add_shape(edit self, inner: Shape, padding: Int) {
  for step in inner.top.steps { @top.cover(padded(step, padding)) }
  for step in inner.bottom.steps { @bottom.cover(padded(step, padding)) }
  for box in inner.slivers { @add_box(box, padding) }
}

fn padded(step: Step, padding: Int) -> Step {
  Step { left: step.left - padding, right: step.right + padding, reach: step.reach + padding }
}

// Returns a shape for each node. The first node isn't a span, so its shape is empty.
pub fn tight_shapes(fragments: [Fragment], tree: Tree) -> List<Shape> {
  var shapes = List.filled(tree.nodes.size, Shape())
  for at in reverse 1..tree.nodes.size {
    shapes[at] = tight_shape(tree.nodes[at], fragments, tree, shapes)
  }

  shapes
}

fn tight_shape(node: Node, fragments: [Fragment], tree: Tree, shapes: [Shape]) -> Shape {
  var shape = Shape()
  for item in node.items {
    start = item.start(tree.nodes)
    if start > node.start and fragments[start - 1].line == fragments[start].line {
      shape.add_box(space_between(fragments[start - 1], fragments[start]), node.padding)
    }

    match item {
      :fragment(index) => shape.add_box(fragments[index].box(), node.padding)
      :node(child) => shape.add_shape(shapes[child], node.padding)
    }
  }

  shape
}
