part of shape

pub spec fn Shape.steps(self, side: Side) -> [Step] {
  if side is :top { @top.steps } else { @bottom.steps }
}

pub spec fn Shape.reach_at(self, side: Side, x: Int) -> Int? {
  if side is :top { edge.reach_at(@top.steps, x) } else { edge.reach_at(@bottom.steps, x) }
}

// Whether a shape has the unit square whose top left corner is at x and y.
pub spec fn Shape.has(self, x: Int, y: Int) -> Bool {
  is_at_least(edge.reach_at(@top.steps, x), -y)
    and is_at_least(edge.reach_at(@bottom.steps, x), y + 1)
}

// Whether one reach goes as far as another. Any goes as far as none.
pub spec fn is_at_least(reach: Int?, least: Int?) -> Bool {
  if least is some(needed) { reach is some(actual) and actual >= needed }
}

// Whether a bottom edge and a top edge are less than a margin apart, or have gone past each other.
pub spec fn are_within(a: Int?, b: Int?, margin: Int) -> Bool {
  a is some(p) and b is some(q) and p + q + margin > 0
}

pub spec fn can_pad(steps: [Step], padding: Int) -> Bool {
  every step in steps {
    overflow.fits_step_bound(step.left - padding)
      and overflow.fits_step_bound(step.right + padding)
      and overflow.fits_step_bound(step.reach + padding)
  }
}

// Whether an edge is far enough from overflow for any padding or margin to go around it.
pub spec fn has_headroom(steps: [Step]) -> Bool {
  opaque
  every x: Int {
    if edge.reach_at(steps, x) is some(reach) { overflow.fits_shape_bound(x, reach) }
  }
}

pub spec fn have_headroom(shapes: [Shape]) -> Bool {
  every at in 1..shapes.size {
    has_headroom(shapes[at].top.steps) and has_headroom(shapes[at].bottom.steps)
  }
}

pub proof fn headroom_is_enough(steps: [Step], padding: Int) {
  require edge.are_in_order(steps), has_headroom(steps), overflow.is_size(padding)
  claim can_pad(steps, padding)

  prove every step in steps {
    -overflow.shape_bound <= step.left
      and step.right <= overflow.shape_bound + 1
      and step.reach <= overflow.shape_bound
  } by {
    prove edge.reach_at(steps, step.left) == some(step.reach)
    prove edge.reach_at(steps, step.right - 1) == some(step.reach)
  }
}

// Whether both edges have the same columns, with some height between them in each.
pub spec fn Shape.is_solid(self) -> Bool {
  every x: Int {
    if edge.reach_at(@top.steps, x) is some(top) {
      edge.reach_at(@bottom.steps, x) is some(bottom) and -top < bottom
    } else {
      edge.reach_at(@bottom.steps, x) is none
    }
  }
}

pub spec fn Shape.grows_to(self, larger: Shape) -> Bool {
  every side: Side, x: Int { is_at_least(larger.reach_at(side, x), @reach_at(side, x)) }
}

pub spec fn box_reach(box: Rect, padding: Int, side: Side, x: Int) -> Int? {
  if not (box.left - padding <= x < box.right + padding) { return none }
  some(padding + if side is :top { -box.top } else { box.bottom })
}

pub spec fn fragment_reach(f: Fragment, side: Side, x: Int) -> Int? {
  if not (f.x <= x < f.x + f.width) { return none }
  some(if side is :top { -f.y } else { f.y + f.height })
}

// Whether an edge is beyond another by some padding, straight out and to both sides.
pub spec fn is_beyond(outer: [Step], inner: [Step], padding: Int) -> Bool {
  every x: Int {
    every near in x - padding..x + padding + 1 {
      if edge.reach_at(inner, x) is some(reach) {
        is_at_least(edge.reach_at(outer, near), reach + padding)
      }
    }
  }
}

pub spec fn Shape.surrounds(self, inner: Shape, padding: Int) -> Bool {
  is_beyond(@top.steps, inner.top.steps, padding)
    and is_beyond(@bottom.steps, inner.bottom.steps, padding)
}

spec fn is_old_or_added(before: [Step], inner: [Step], padding: Int, x: Int, reach: Int?) -> Bool {
  reach == edge.reach_at(before, x) or any near in x - padding..x + padding + 1 {
    edge.reach_at(inner, near) is some(inner_reach) and reach == some(inner_reach + padding)
  }
}

// Whether an edge has moved out just as far as an inner one needs.
spec fn is_edge_added(before: [Step], inner: [Step], padding: Int, after: [Step]) -> Bool {
  is_beyond(after, inner, padding)
    and (every x: Int {
      is_at_least(edge.reach_at(after, x), edge.reach_at(before, x))
    })
    and every x: Int {
      is_old_or_added(before, inner, padding, x, edge.reach_at(after, x))
    }
}

// Whether all that a shape has gained is an inner one, with padding.
pub spec fn adds_no_more(before: Shape, inner: Shape, padding: Int, after: Shape) -> Bool {
  every side: Side, x: Int {
    is_old_or_added(before.steps(side), inner.steps(side), padding, x, after.reach_at(side, x))
  }
}

proof fn step_is_added(before: [Step], inner: [Step], padding: Int, at: Int) {
  require edge.are_in_order(inner), 0 <= at < inner.size, padding >= 0

  spec step = inner[at]
  claim every x in step.left - padding..step.right + padding {
    is_old_or_added(before, inner, padding, x, step.reach + padding)
  } by {
    prove edge.reach_at(inner, max(step.left, min(x, step.right - 1))) == some(step.reach)
  }
}

proof fn edges_are_added(before: Shape, inner: Shape, padding: Int, after: Shape) {
  require before.is_solid(), inner.is_solid(), padding >= 0
  require is_edge_added(before.top.steps, inner.top.steps, padding, after.top.steps)
  require is_edge_added(before.bottom.steps, inner.bottom.steps, padding, after.bottom.steps)
  claim after.is_solid() and before.grows_to(after) and after.surrounds(inner, padding)
}

pub spec fn Shape.holds_fragment(self, f: Fragment, padding: Int) -> Bool {
  padding == 0 and f.height == 0 or every x in f.x - padding..f.x + f.width + padding {
    is_at_least(@reach_at(:top, x), padding - f.y)
      and is_at_least(@reach_at(:bottom, x), f.y + f.height + padding)
  }
}

pub spec fn Shape.holds_item(
  self,
  item: Item,
  padding: Int,
  shapes: [Shape],
  fragments: [Fragment],
) -> Bool {
  opaque
  match item {
    :fragment(at) => 0 <= at < fragments.size and @holds_fragment(fragments[at], padding)
    :node(child) => 0 <= child < shapes.size and @surrounds(shapes[child], padding)
  }
}

pub proof fn growing_keeps_item(
  before: Shape,
  after: Shape,
  item: Item,
  padding: Int,
  shapes: [Shape],
  fragments: [Fragment],
) {
  require before.grows_to(after), before.holds_item(item, padding, shapes, fragments)
  claim after.holds_item(item, padding, shapes, fragments)
}

// Whether a shape holds a span's own fragments and its children's shapes, each at its standoff.
pub spec fn holds_span(
  shape: Shape,
  shapes: [Shape],
  list: [Entry],
  fragments: [Fragment],
  at: Int,
) -> Bool {
  opaque
  every item: Item {
    if item.is_in(list, at) {
      shape.holds_item(item, item.standoff(list, at), shapes, fragments)
    }
  }
}

pub spec fn hold_their_spans(shapes: [Shape], list: [Entry], fragments: [Fragment]) -> Bool {
  shapes.size == list.size
    and (every at in 0..shapes.size { shapes[at].is_solid() })
    and every at in 1..shapes.size { holds_span(shapes[at], shapes, list, fragments, at) }
}

pub spec fn item_reach(
  shapes: [Shape],
  fragments: [Fragment],
  item: Item,
  side: Side,
  x: Int,
) -> Int? {
  match item {
    :fragment(at) => if 0 <= at < fragments.size {
      fragment_reach(fragments[at], side, x)
    } else {
      none
    }
    :node(at) => if 0 <= at < shapes.size { shapes[at].reach_at(side, x) } else { none }
  }
}

// The margin that two items share.
pub spec fn margin_between(list: [Entry], a: Item, b: Item) -> Int {
  max(a.entry(list).margin, b.entry(list).margin)
}

// Whether one item is a margin above another, in any two columns that are within that margin.
pub spec fn are_stacked(
  shapes: [Shape],
  fragments: [Fragment],
  upper: Item,
  lower: Item,
  margin: Int,
) -> Bool {
  opaque
  every x: Int, near: Int {
    if x - margin <= near <= x + margin {
      not are_within(
        item_reach(shapes, fragments, upper, :bottom, x),
        item_reach(shapes, fragments, lower, :top, near),
        margin,
      )
    }
  }
}

// Whether two items are in the same node, with the first one earlier.
pub spec fn are_in_turn(list: [Entry], at: Int, earlier: Item, later: Item) -> Bool {
  earlier.is_in(list, at) and later.is_in(list, at) and earlier.end(list) <= later.first(list)
}

pub spec fn are_all_stacked(shapes: [Shape], list: [Entry], fragments: [Fragment]) -> Bool {
  opaque
  every at in 0..list.size, upper: Item, lower: Item {
    if are_in_turn(list, at, upper, lower) {
      are_stacked(shapes, fragments, upper, lower, margin_between(list, upper, lower))
    }
  }
}

pub spec fn keep_the_rules(shapes: [Shape], list: [Entry], fragments: [Fragment]) -> Bool {
  hold_their_spans(shapes, list, fragments)
    and are_all_stacked(shapes, list, fragments)
    and have_headroom(shapes)
}
