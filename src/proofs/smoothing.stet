part of smoothing

// Whether an edge has the same columns as before, and each has only moved out, within its limit. A
// step only goes as far as another one already does.
pub spec fn keeps_to_limits(before: [Step], after: [Step], limits: [Int]) -> Bool {
  limits.size == before.size
    and (every x: Int {
      (reach_at(after, x) is none) == (reach_at(before, x) is none)
    })
    and (every at, step in before {
      every x in step.left..step.right {
        reach_at(after, x) is some(reach)
          and (reach == step.reach or step.reach < reach <= limits[at])
      }
    })
    and every step in after {
      any other in before { step.reach <= other.reach }
    }
}

spec fn run_rightward(steps: [Movable]) -> Bool {
  (every i in 0..steps.size {
    steps[i].step.left < steps[i].step.right and steps[i].step.fits_step_bound()
  })
    and every j in 0..steps.size {
      every i in 0..j { steps[i].step.right <= steps[j].step.left }
    }
}

// The reaches that a column may still end up with.
spec data Band { low: Int, high: Int }

spec fn Movable.band(self) -> Band { Band { low: @step.reach, high: max(@step.reach, @limit) } }

spec fn Movable.has(self, x: Int) -> Bool { @step.left <= x < @step.right }

spec fn band_at(steps: [Movable], x: Int) -> Band? {
  opaque

  decreases steps.size
  claim every i in 0..steps.size {
    if steps[i].has(x) { result is not none }
  }

  claim if result is some(band) {
    any i in 0..steps.size { steps[i].has(x) and steps[i].band() == band }
  }

  last = steps.last() else return none
  if last.has(x) { some(last.band()) } else { band_at(steps[..steps.size - 1], x) }
}

spec fn is_narrower(before: Band?, after: Band?) -> Bool {
  if before is some(a) {
    after is some(b) and a.low <= b.low and b.high <= a.high
  } else {
    after is none
  }
}

// Whether some steps have the same columns as before, and no column's band has widened.
spec fn narrows(before: [Movable], after: [Movable]) -> Bool {
  run_rightward(after) and every x: Int { is_narrower(band_at(before, x), band_at(after, x)) }
}

spec fn go_no_further(before: [Movable], after: [Movable]) -> Bool {
  opaque
  every movable in after {
    any other in before { movable.step.reach <= other.step.reach }
  }
}

proof fn mirror_bands(steps: [Movable], mirror: [Movable]) {
  require run_rightward(steps), mirror.size == steps.size
  require every i in 0..steps.size {
    mirror[i].band() == steps[steps.size - 1 - i].band()
      and mirror[i].step.left == -steps[steps.size - 1 - i].step.right
      and mirror[i].step.right == -steps[steps.size - 1 - i].step.left
  }

  claim run_rightward(mirror)
  claim every x: Int { band_at(mirror, x) == band_at(steps, -x - 1) }
}

proof fn stays_in_bands(before: [Step], given: [Movable], joined: [Movable], after: [Step]) {
  require are_in_order(before),
    narrows(given, joined),
    given.size == before.size,
    joined.size == after.size
  require every i in 0..before.size { given[i].step == before[i] }
  require every i in 0..after.size { joined[i].step == after[i] }
  claim are_in_order(after)
  claim every x: Int {
    (reach_at(after, x) is none) == (reach_at(before, x) is none)
  }

  claim every i in 0..before.size {
    every x in before[i].left..before[i].right {
      reach_at(after, x) is some(reach) and before[i].reach <= reach <= given[i].band().high
    }
  }
}
