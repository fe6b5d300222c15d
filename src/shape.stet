// The area that an outline covers, and the ways that it can grow.
import ./edge { Edge, Step, further }
import ./geometry { Rect }
import ./listing { Entry }
import ./overflow
import ./text { Fragment }
import ./tree { Item }

part proofs/shape

// Everything between two edges, which cover the same columns. So a shape has no holes, and it joins
// its lines wherever one is above another.
pub data Shape { top: Edge, bottom: Edge }

pub fn Shape.new() -> Shape {
  claim every side: Side, x: Int { result.reach_at(side, x) is none }

  Shape { top: Edge(), bottom: Edge() }
}

pub type Side = top | bottom

pub fn Side.opposite(self) -> Side {
  if self is :top { :bottom } else { :top }
}

// This side of a box, as a step.
pub fn Side.of(self, box: Rect) -> Step {
  proved require overflow.is_text_box(box)

  Step { left: box.left, right: box.right, reach: if self is :top { -box.top } else { box.bottom } }
}

pub fn Shape.edge(self, side: Side) -> edit Edge {
  if side is :top { @top } else { @bottom }
}

pub fn Shape.is_long(self) -> Bool { @top.is_long() or @bottom.is_long() }

pub fn Shape.add_box(edit self, box: Rect, padding: Int) {
  proved require @is_solid() and overflow.is_text_box(box) and overflow.is_size(padding)
  proved require padding > 0 or box.top < box.bottom
  claim every side: Side, x: Int {
    @reach_at(side, x) == further((old self).reach_at(side, x), box_reach(box, padding, side, x))
  }

  claim @is_solid() and (old self).grows_to(self)

  @top.cover(padded(Side.top.of(box), padding))
  @bottom.cover(padded(Side.bottom.of(box), padding))
}

pub fn Shape.add_shape(edit self, inner: Shape, padding: Int) {
  proved require @is_solid() and inner.is_solid() and overflow.is_size(padding)
  proved require can_pad(inner.top.steps, padding) and can_pad(inner.bottom.steps, padding)
  claim @is_solid() and (old self).grows_to(self) and @surrounds(inner, padding)
  claim adds_no_more(old self, inner, padding, self)

  add_edge(edit @top, inner.top, padding)
  add_edge(edit @bottom, inner.bottom, padding)
  proof edges_are_added(old self, inner, padding, self)
}

// Pushes an edge out until it's beyond another by some padding.
pub fn add_edge(edit outer: Edge, inner: Edge, padding: Int) {
  proved require padding >= 0 and can_pad(inner.steps, padding)
  claim is_edge_added((old outer).steps, inner.steps, padding, outer.steps)

  for done, step in inner.list() {
    invariant every i in 0..done {
      every x in inner.steps[i].left - padding..inner.steps[i].right + padding {
        is_at_least(edge.reach_at(outer.steps, x), inner.steps[i].reach + padding)
      }
    }

    proof step_is_added((old outer).steps, inner.steps, padding, done)
    outer.cover(padded(step, padding))
  }
}

inline fn padded(step: Step, padding: Int) -> Step {
  Step { left: step.left - padding, right: step.right + padding, reach: step.reach + padding }
}
