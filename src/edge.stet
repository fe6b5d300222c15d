// The top or the bottom edge of a shape, as a skyline.

// A level stretch of an edge. reach is how far out it lies: y on a bottom edge, and -y on a top
// one. So a larger reach always means a larger shape, and the same code serves both.
pub data Step { left: Int, right: Int, reach: Int }

// The steps run from left to right, and there may be gaps between them. None is empty, and two that
// touch have different reaches.
pub type Edge { pub readonly steps: List<Step> = [] }

pub fn Edge.new() -> Edge { Edge {} }

// Pushes the edge out to a step, wherever it isn't that far out already.
pub fn Edge.cover(edit self, step: Step) {
  if step.left >= step.right { return }

  // This takes in the steps that only touch the new one, since they may join it.
  start = @steps.partition_point(old_step => old_step.right < step.left)
  end = @steps.partition_point(old_step => old_step.left <= step.right)
  var merged = List<Step>(), rest = step
  for old_step in @steps[start..end] {
    left = old_step.left.clamp(step.left, step.right)
    right = old_step.right.clamp(step.left, step.right)
    join(edit merged, Step { ..rest, right: left })
    join(edit merged, Step { ..old_step, right: left })
    join(edit merged, Step { left, right, reach: max(old_step.reach, step.reach) })
    join(edit merged, Step { ..old_step, left: right })
    rest.left = right
  }

  join(edit merged, rest)
  @steps.replace_range(start, end, merged)
}

fn join(edit steps: List<Step>, step: Step) {
  if step.left >= step.right { return }
  if edit steps.last() is some(last) and last.right == step.left and last.reach == step.reach {
    last.right = step.right
  } else {
    steps.push(step)
  }
}
