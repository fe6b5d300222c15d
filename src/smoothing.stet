// Removes an edge's small steps, by pushing each out to a neighbor.
import ./edge { Edge, Step, are_in_order, reach_at }

part proofs/smoothing

// A step, and the furthest that it may be pushed out.
type Movable { step: Step, limit: Int }

// Removes each step that's narrower than min_step, or is less than that short of its neighbor, by
// pushing it out to that neighbor. A step is never pushed beyond its limit.
pub fn smooth(edit own: Edge, min_step: Int, limits: [Int]) {
  proved require limits.size == own.steps.size
  claim keeps_to_limits((old own).steps, own.steps, limits)

  var steps = movable_steps(own, limits)
  spec given = steps
  loop {
    decreases steps.size

    // Each column stays between its first reach and its limit.
    invariant narrows(given, steps) and go_no_further(given, steps)

    // dents.stet relies on the first pass going rightward.
    count = steps.size
    steps = joined_both_ways(steps, min_step)
    if steps.size >= count { break }
  }

  smoothed = steps.map(movable => movable.step)
  proof stays_in_bands(own.steps, given, steps, smoothed)
  own = Edge.of(smoothed)
}

// Makes just the first pass of smooth, and pushes out only the steps that the caller picks.
// may_push is given the step on the left, if there is one, and then the step itself.
pub fn start_smoothing(
  edit own: Edge,
  min_step: Int,
  limits: [Int],
  may_push: fn(Step?, Step) -> Bool,
) {
  proved require limits.size == own.steps.size
  claim keeps_to_limits((old own).steps, own.steps, limits)

  given = movable_steps(own, limits)
  steps = joined_rightward(given, min_step, may_push)
  smoothed = steps.map(movable => movable.step)
  proof stays_in_bands(own.steps, given, steps, smoothed)
  own = Edge.of(smoothed)
}

fn movable_steps(own: Edge, limits: [Int]) -> List<Movable> {
  proved require limits.size == own.steps.size

  steps = own.list()
  List.filled_by(steps.size, at => Movable { step: steps[at], limit: limits[at] })
}

fn joined_both_ways(steps: [Movable], min_step: Int) -> List<Movable> {
  proved require run_rightward(steps)
  claim result.size <= steps.size and narrows(steps, result) and go_no_further(steps, result)

  backward = mirrored(joined_rightward(steps, min_step, (_, _) => true))
  mirrored(joined_rightward(backward, min_step, (_, _) => true))
}

// Joins steps to their neighbors on the right. Working outward like this stops as soon as a step is
// wide enough, so a slope of many narrow steps becomes a few large ones and not a box.
fn joined_rightward(
  steps: [Movable],
  min_step: Int,
  may_push: fn(Step?, Step) -> Bool,
) -> List<Movable> {
  proved require run_rightward(steps)
  claim result.size <= steps.size and narrows(steps, result) and go_no_further(steps, result)

  var joined = List<Movable>()
  for done, movable in steps {
    invariant joined.size <= done and narrows(steps[..done], joined)
    invariant joined.is_empty() or joined[joined.size - 1].step.right == steps[done - 1].step.right

    var next = movable
    while joined.last() is some(last) and can_join(last, next.step, min_step) {
      invariant narrows(steps[..done + 1], joined + [next])

      before = joined.get(joined.size - 2)?.step
      if last.step.reach < next.step.reach and not may_push(before, last.step) { break }
      next.step.left = last.step.left
      next.limit = min(next.limit, last.limit)
      joined.pop()
    }

    joined.push(next)
  }

  joined
}

fn can_join(inner: Movable, outer: Step, min_step: Int) -> Bool {
  proved require inner.step.fits_step_bound() and outer.fits_step_bound()

  rise = outer.reach - inner.step.reach
  width = inner.step.right - inner.step.left
  inner.step.right == outer.left
    and (rise == 0 or rise > 0 and min(rise, width) < min_step and outer.reach <= inner.limit)
}

fn mirrored(take steps: List<Movable>) -> List<Movable> {
  proved require run_rightward(steps)
  claim result.size == (old steps).size and run_rightward(result)
  claim go_no_further(old steps, result)
  claim every x: Int { band_at(result, x) == band_at(old steps, -x - 1) }

  steps.reverse()
  for edit movable in steps {
    movable.step = Step { ..movable.step, left: -movable.step.right, right: -movable.step.left }
  }

  proof mirror_bands(old steps, steps)
  steps
}
