// Builds a shape from pieces of text that come in reading order.
//
// Covering a step takes time for each step that it touches, even those that stay further out. So if
// one shape took in every line, each wide line would pay for all the steps before it. A long shape
// is built in parts instead, which are joined at the end.
import ./edge { Step }
import ./shape { Shape, Side, add_edge, is_at_least }

pub type Builder { earlier: List<Shape>, current: Shape, line: Int }

pub fn Builder.new() -> Builder { Builder { earlier: [], current: Shape(), line: 0 } }

// Returns the part that a piece on this line goes into. A new line starts a new part, if the last
// one has got long.
pub fn Builder.part_for(edit self, line: Int) -> edit Shape {
  if line != @line and @current.is_long() { @earlier.push(replace(edit @current, Shape())) }
  @line = line
  @current
}

// Returns the whole shape. Most have just one part, and this is inline so that those pay nothing.
pub inline fn Builder.finish(take self) -> Shape {
  proved require every part in @parts() { part.is_solid() }
  claim result.is_solid() and is_union(result, (old self).parts())

  if @earlier.is_empty() { return take @current }
  @earlier.push(take @current)
  union_of(@earlier)
}

// Joins some parts. Each edge gets them from the inside outward, so that a step replaces those that
// it touches, and none is paid for twice.
fn union_of(parts: [Shape]) -> Shape {
  proved require every part in parts { part.is_solid() }
  claim result.is_solid() and is_union(result, parts)

  var whole = Shape()
  for at, part in reverse parts {
    invariant is_furthest(whole.top.steps, parts[at..], :top)

    add_edge(edit whole.top, part.top, 0)
  }

  for at, part in parts {
    invariant is_furthest(whole.bottom.steps, parts[..at], :bottom)

    add_edge(edit whole.bottom, part.bottom, 0)
  }

  whole
}

pub spec fn Builder.parts(self) -> [Shape] { @earlier + [@current] }

// Whether an edge goes as far as one side of each of some parts, and no further.
spec fn is_furthest(steps: [Step], parts: [Shape], side: Side) -> Bool {
  (every part in parts, x: Int { is_at_least(edge.reach_at(steps, x), part.reach_at(side, x)) })
    and every x: Int {
      edge.reach_at(steps, x) is none
        or any part in parts { part.reach_at(side, x) == edge.reach_at(steps, x) }
    }
}

// Whether a shape has all that some parts have, and no more.
pub spec fn is_union(shape: Shape, parts: [Shape]) -> Bool {
  is_furthest(shape.top.steps, parts, :top) and is_furthest(shape.bottom.steps, parts, :bottom)
}
