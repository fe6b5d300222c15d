// The top or the bottom edge of a shape, as a skyline.

part proofs/edge

// Moving fewer steps than this is quicker than setting them aside. Most edges have fewer in all.
const few_steps = 64

// A level stretch of an edge. reach is how far out it lies: y on a bottom edge, and -y on a top
// one. So a larger reach always means a larger shape, and the same code serves both.
pub data Step { left: Int, right: Int, reach: Int }

// The steps run from left to right, and there may be gaps between them. None is empty, and two that
// touch have different reaches.
//
// As in an editor's gap buffer, they're kept in two lists that meet where the last change was. Text
// is covered in order, so the next change is nearby, and needn't move all the steps on its right.
pub type Edge {
  pub readonly steps: ProofOnly<List<Step>> = proof_only([]),
  leading: List<Step> = [],
  trailing: List<Step> = [],  // These run from right to left.
}
  claim are_in_order(@steps) and is_split(@steps, @leading, @trailing)

pub fn Edge.new() -> Edge {
  claim every x: Int { reach_at(result.steps, x) is none }

  Edge {}
}

pub fn Edge.size(self) -> Int {
  claim result == @steps.size

  @leading.size + @trailing.size
}

// Returns a step, counting from the left.
pub fn Edge.step(self, at: Int) -> Step {
  proved require 0 <= at < @steps.size
  claim result == @steps[at]

  if at < @leading.size { @leading[at] } else { @trailing[@size() - 1 - at] }
}

// Makes the two lists meet a little after x.
fn Edge.split_after(edit self, x: Int) {
  claim @steps == old @steps
  claim every i in @leading.size..@steps.size { x < @steps[i].left }

  while @leading.size >= few_steps and @leading[@leading.size - few_steps].left > x {
    @trailing.push(@leading[@leading.size - 1])
    @leading.pop()
  }

  while @trailing.last() is some(step) and step.left <= x {
    @leading.push(step)
    @trailing.pop()
  }
}

// Pushes the edge out to a step, wherever it isn't that far out already.
pub fn Edge.cover(edit self, step: Step) {
  proved require step.is_near()
  claim every x: Int {
    reach_at(@steps, x) == further(reach_at(old @steps, x), step.reach_at(x))
  }

  if step.left >= step.right { return }

  @split_after(step.right)

  // This takes in the steps that only touch the new one, since they may join it.
  start = @leading.partition_point(old_step => old_step.right < step.left)
  end = @leading.partition_point(old_step => old_step.left <= step.right)
  merged = merge(@leading[start..end], step)
  @steps = proof_only(@steps[..start] + merged + @steps[end..])
  @leading.replace_range(start, end, merged)
}

// Returns the further of a step and of some others that it touches, in each of their columns.
fn merge(touching: [Step], step: Step) -> List<Step> {
  require step.left < step.right
  proved require step.is_near()
  proved require are_in_order(touching)
    and every other in touching { step.left <= other.right and other.left <= step.right }
  claim is_merged(touching, step, result)

  spec from = if touching.is_empty() { step.left } else { min(step.left, touching[0].left) }
  var merged = List<Step>(), rest = step
  for done, old_step in touching {
    invariant rest.left
      == if done == 0 { step.left } else { min(step.right, touching[done - 1].right) }
    invariant are_between(merged, from, if done == 0 { from } else { touching[done - 1].right })
    invariant every x: Int {
      reach_at(merged, x) == further(
        reach_at(touching[..done], x),
        if x < rest.left { step.reach_at(x) } else { none },
      )
    }

    prove every x: Int {
      reach_at(touching[..done + 1], x)
        == further(reach_at(touching[..done], x), old_step.reach_at(x))
    }

    left = old_step.left.clamp(step.left, step.right)
    right = old_step.right.clamp(step.left, step.right)
    join(edit merged, Step { ..rest, right: left })
    join(edit merged, Step { ..old_step, right: left })
    join(edit merged, Step { left, right, reach: max(old_step.reach, step.reach) })
    join(edit merged, Step { ..old_step, left: right })
    rest.left = right
  }

  join(edit merged, rest)
  merged
}

fn join(edit steps: List<Step>, step: Step) {
  proved require step.is_near()
  proved require are_in_order(steps)
    and (step.left >= step.right or every other in steps { other.right <= step.left })
  claim are_in_order(steps)
  claim if step.left >= step.right {
    steps == old steps
  } else {
    are_between(
      steps,
      if (old steps).is_empty() { step.left } else { (old steps)[0].left },
      step.right,
    )
  }

  claim every x: Int {
    reach_at(steps, x) == further(reach_at(old steps, x), step.reach_at(x))
  }

  if step.left >= step.right { return }
  if edit steps.last() is some(last) and last.right == step.left and last.reach == step.reach {
    last.right = step.right
  } else {
    steps.push(step)
  }
}

// Returns the steps that have a column from left up to right, in no particular order.
pub fn Edge.over(self, left: Int, right: Int) -> List<Step> {
  require left < right
  claim every x in left..right {
    if reach_at(@steps, x) is some(reach) {
      any step in result { step.reach == reach }
    }
  }

  claim every step in result { step.is_near() }

  start = @leading.partition_point(step => step.right <= left)
  end = @leading.partition_point(step => step.left < right)
  from = @trailing.partition_point(step => step.left >= right)
  to = @trailing.partition_point(step => step.right > left)
  @leading[start..end] + @trailing[from..to]
}

// A step, and the furthest that it may be pushed out.
type Movable { step: Step, limit: Int }

// Removes each step that's narrower than min_step, or is less than that short of its neighbor, by
// pushing it out to that neighbor. A step is never pushed beyond its limit.
pub fn Edge.smooth(edit self, min_step: Int, limits: [Int]) {
  proved require limits.size == @steps.size
  claim every x: Int {
    (reach_at(@steps, x) is none) == (reach_at(old @steps, x) is none)
  }

  claim every at, step in old @steps {
    every x in step.left..step.right {
      reach_at(@steps, x) is some(reach)
        and (reach == step.reach or step.reach < reach <= limits[at])
    }
  }

  // A step only goes as far as another one already does.
  claim every step in @steps {
    any other in old @steps { step.reach <= other.reach }
  }

  var steps = List.filled_by(@size(), at => Movable { step: @step(at), limit: limits[at] })
  spec given = steps
  loop {
    decreases steps.size

    // Each column stays between its first reach and its limit.
    invariant narrows(given, steps) and go_no_further(given, steps)

    count = steps.size
    steps = joined_both_ways(steps, min_step)
    if steps.size >= count { break }
  }

  smoothed = steps.map(movable => movable.step)
  proof stays_in_bands(@steps, given, steps, smoothed)
  self = Edge { steps: proof_only(smoothed), leading: smoothed }
}

fn joined_both_ways(steps: [Movable], min_step: Int) -> List<Movable> {
  proved require run_rightward(steps)
  claim result.size <= steps.size and narrows(steps, result) and go_no_further(steps, result)

  backward = mirrored(joined_rightward(steps, min_step))
  mirrored(joined_rightward(backward, min_step))
}

// Joins steps to their neighbors on the right. Working outward like this stops as soon as a step is
// wide enough, so a slope of many narrow steps becomes a few large ones and not a box.
fn joined_rightward(steps: [Movable], min_step: Int) -> List<Movable> {
  proved require run_rightward(steps)
  claim result.size <= steps.size and narrows(steps, result) and go_no_further(steps, result)

  var joined = List<Movable>()
  for done, movable in steps {
    invariant joined.size <= done and narrows(steps[..done], joined)
    invariant joined.is_empty() or joined[joined.size - 1].step.right == steps[done - 1].step.right

    var next = movable
    while joined.last() is some(last) and can_join(last, next.step, min_step) {
      invariant narrows(steps[..done + 1], joined + [next])

      next.step.left = last.step.left
      next.limit = min(next.limit, last.limit)
      joined.pop()
    }

    joined.push(next)
  }

  joined
}

fn can_join(inner: Movable, outer: Step, min_step: Int) -> Bool {
  proved require inner.step.is_near() and outer.is_near()

  rise = outer.reach - inner.step.reach
  width = inner.step.right - inner.step.left
  inner.step.right == outer.left
    and (rise == 0 or rise > 0 and min(rise, width) < min_step and outer.reach <= inner.limit)
}

fn mirrored(take steps: List<Movable>) -> List<Movable> {
  proved require run_rightward(steps)
  claim result.size == (old steps).size and run_rightward(result)
  claim go_no_further(old steps, result)
  claim every x: Int { band_at(result, x) == band_at(old steps, -x - 1) }

  steps.reverse()
  for edit movable in steps {
    movable.step = Step { ..movable.step, left: -movable.step.right, right: -movable.step.left }
  }

  proof mirror_bands(old steps, steps)
  steps
}
