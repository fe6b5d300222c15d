part of edge

pub spec fn Step.fits_step_bound(self) -> Bool {
  overflow.fits_step_bound(@left)
    and overflow.fits_step_bound(@right)
    and overflow.fits_step_bound(@reach)
}

pub spec fn are_in_order(steps: [Step]) -> Bool {
  (every i in 0..steps.size {
    steps[i].left < steps[i].right and steps[i].fits_step_bound()
  })
    and every j in 0..steps.size {
      every i in 0..j { steps[i].right <= steps[j].left }
    }
}

spec fn are_between(steps: [Step], left: Int, right: Int) -> Bool {
  are_in_order(steps)
    and every i in 0..steps.size { left <= steps[i].left and steps[i].right <= right }
}

pub spec fn Step.reach_at(self, x: Int) -> Int? {
  if @left <= x < @right { some(@reach) } else { none }
}

pub spec fn Step.is_over(self, left: Int, right: Int) -> Bool { left < @right and @left < right }

pub spec fn further(a: Int?, b: Int?) -> Int? {
  if a is some(p) and b is some(q) { some(max(p, q)) } else if a is none { b } else { a }
}

// How far some steps reach in a column, or none if they have a gap there.
pub spec fn reach_at(steps: [Step], x: Int) -> Int? {
  opaque

  decreases steps.size
  claim every i in 0..steps.size {
    if steps[i].left <= x < steps[i].right { result is some(reach) and steps[i].reach <= reach }
  }

  claim if result is some(reach) {
    any i in 0..steps.size {
      steps[i].left <= x < steps[i].right and steps[i].reach == reach
    }
  }

  last = steps.last() else return none
  further(reach_at(steps[..steps.size - 1], x), last.reach_at(x))
}

pub spec fn Edge.has_column(self, x: Int) -> Bool { reach_at(@steps, x) is not none }

spec fn is_merged(touching: [Step], step: Step, merged: [Step]) -> Bool {
  left = if touching.is_empty() { step.left } else { min(step.left, touching[0].left) }
  right = if touching.is_empty() {
    step.right
  } else {
    max(step.right, touching[touching.size - 1].right)
  }

  are_between(merged, left, right) and every x: Int {
    reach_at(merged, x) == further(reach_at(touching, x), step.reach_at(x))
  }
}
