// The top or the bottom edge of a shape, as a skyline.

// A level stretch of an edge. reach is how far out it lies: y on a bottom edge, and -y on a top
// one. So a larger reach always means a larger shape, and the same code serves both.
pub data Step { left: Int, right: Int, reach: Int }

// The steps run from left to right, and there may be gaps between them. None is empty, and two that
// touch have different reaches.
pub type Edge { pub readonly steps: List<Step> = [] }

pub fn Edge.new() -> Edge { Edge {} }

// Pushes the edge out to a step, wherever it isn't that far out already.
pub fn Edge.cover(edit self, step: Step) {
  if step.left >= step.right { return }

  // This takes in the steps that only touch the new one, since they may join it.
  start = @steps.partition_point(old_step => old_step.right < step.left)
  end = @steps.partition_point(old_step => old_step.left <= step.right)
  var merged = List<Step>(), rest = step
  for old_step in @steps[start..end] {
    left = old_step.left.clamp(step.left, step.right)
    right = old_step.right.clamp(step.left, step.right)
    join(edit merged, Step { ..rest, right: left })
    join(edit merged, Step { ..old_step, right: left })
    join(edit merged, Step { left, right, reach: max(old_step.reach, step.reach) })
    join(edit merged, Step { ..old_step, left: right })
    rest.left = right
  }

  join(edit merged, rest)
  @steps.replace_range(start, end, merged)
}

fn join(edit steps: List<Step>, step: Step) {
  if step.left >= step.right { return }
  if edit steps.last() is some(last) and last.right == step.left and last.reach == step.reach {
    last.right = step.right
  } else {
    steps.push(step)
  }
}

// Returns the steps that have a column from left up to right.
pub fn Edge.over(self, left: Int, right: Int) -> [Step] {
  start = @steps.partition_point(step => step.right <= left)
  end = @steps.partition_point(step => step.left < right)
  @steps[start..end]
}

// A step, and the furthest that it may be pushed out.
type Movable { step: Step, limit: Int }

// Removes each step that's narrower than min_step, or is less than that short of its neighbor, by
// pushing it out to that neighbor. A step is never pushed beyond its limit.
pub fn Edge.smooth(edit self, min_step: Int, limit_of: fn(Step) -> Int) {
  if @steps.size < 2 { return }

  var steps = @steps.map(step => Movable { step, limit: limit_of(step) })
  loop {
    count = steps.size
    steps = mirrored(joined_rightward(mirrored(joined_rightward(steps, min_step)), min_step))
    if steps.size == count { break }
  }

  @steps = steps.map(movable => movable.step)
}

// Joins steps to their neighbors on the right. Working outward like this stops as soon as a step is
// wide enough, so a slope of many small steps becomes a few large ones and not a box.
fn joined_rightward(steps: [Movable], min_step: Int) -> List<Movable> {
  var joined = List<Movable>()
  for movable in steps {
    var next = movable
    while joined.last() is some(last) and can_join(last, next.step, min_step) {
      next.step.left = last.step.left
      next.limit = min(next.limit, last.limit)
      joined.pop()
    }

    joined.push(next)
  }

  joined
}

fn can_join(inner: Movable, outer: Step, min_step: Int) -> Bool {
  rise = outer.reach - inner.step.reach
  width = inner.step.right - inner.step.left
  inner.step.right == outer.left
    and (rise == 0 or rise > 0 and min(rise, width) < min_step and outer.reach <= inner.limit)
}

fn mirrored(take steps: List<Movable>) -> List<Movable> {
  steps.reverse()
  for edit movable in steps {
    movable.step = Step { ..movable.step, left: -movable.step.right, right: -movable.step.left }
  }

  steps
}
