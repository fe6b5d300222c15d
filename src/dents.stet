// An edge that's kept ready for smoothing while it changes, a few columns at a time.
//
// A dent is a step that's short of both of its neighbors, and that can join the one on its right.
// Smoothing always starts by filling those, so its result is the same if some of them have been
// filled already. That's what lets a chain of spans fill each dent once, and not once for each
// span.
import ./edge { Edge, Step, reach_at }
import ./overflow
import ./shape { is_at_least }
import ./smoothing

// An edge, and the same one with its dents filled. Both are smoothed to the same thing, but a long
// line of uneven words has thousands of steps in the first, and only a few in the second.
pub data DentedEdge { tight: Edge, filled: Edge }

pub fn DentedEdge.new(tight: Edge) -> DentedEdge {
  claim result.tight.steps == tight.steps and result.filled.steps == tight.steps

  DentedEdge { tight, filled: tight }
}

// Whether each column is either as it should be, or has been filled no further than an outer edge.
pub spec fn DentedEdge.is_inside(self, outer: [Step]) -> Bool {
  every x: Int {
    (tight, filled) = (reach_at(@tight.steps, x), reach_at(@filled.steps, x))
    filled == tight
      or tight is not none
        and is_at_least(filled, tight)
        and is_at_least(reach_at(outer, x), filled)
  }
}

// Takes some columns from another edge, and leaves no dent filled in them or beside them.
pub fn DentedEdge.paste(edit self, source: Edge, columns: Edge) {
  claim every x: Int {
    reach_at(@tight.steps, x)
      == reach_at(if columns.has_column(x) { source.steps } else { (old @tight).steps }, x)
  }

  claim every x: Int {
    reach_at(@filled.steps, x) == reach_at(@tight.steps, x)
      or not columns.has_column(x)
        and reach_at(@filled.steps, x) == reach_at((old @filled).steps, x)
  }

  runs = columns.list()
  for done, run in runs {
    invariant every x: Int {
      reach_at(@tight.steps, x) == reach_at(
        if reach_at(runs[..done], x) is none { (old @tight).steps } else { source.steps },
        x,
      )
    }

    // A dent was filled for the sake of the steps beside it, so it's opened all the way to those.
    // Each pass does move, and testing that shows an importer that the loops end.
    var left = run.left, right = run.right
    while @hidden_step(left - 1) is some(step) and step.left < left {
      decreases left - Int.min_value()
      invariant overflow.fits_step_bound(left) and left <= run.left

      left = step.left
    }

    while @hidden_step(right) is some(step) and step.right > right {
      decreases Int.max_value() - right
      invariant overflow.fits_step_bound(right) and right >= run.right

      right = step.right
    }

    @tight.paste(source, run.left, run.right)
    @filled.paste(@tight, left, right)
  }
}

// Returns the tight edge's step in a column, if that's been filled.
fn DentedEdge.hidden_step(self, x: Int) -> Step? {
  proved require x < Int.max_value()
  claim if result is some(step) { step.fits_step_bound() }

  step = try @tight.over(x, x + 1).first()
  if @filled.over(x, x + 1).any(filled => filled.reach > step.reach) { step } else { none }
}

// Fills the dents that stay inside an outer edge, apart from those in some columns.
pub fn DentedEdge.fill(edit self, outer: Edge, except: Edge, min_step: Int) {
  proved require every x: Int {
    except.has_column(x) or is_at_least(reach_at(outer.steps, x), reach_at(@filled.steps, x))
  }

  proved require @is_inside(outer.steps)
  claim @tight.steps == (old @tight).steps and @is_inside(outer.steps)
  claim every x: Int {
    if except.has_column(x) {
      reach_at(@filled.steps, x) == reach_at((old @filled).steps, x)
    }
  }

  var limits = List<Int>()
  for done, step in @filled.list() {
    invariant limits.size == done
      and every i in 0..done { is_limit(limits[i], @filled.steps[i], outer, except) }

    limits.push(limit_of(step, outer, except))
  }

  smoothing.start_smoothing(edit @filled, min_step, limits, is_dent)
}

// Whether a step that could join the one on its right is also short of the one on its left.
fn is_dent(left: Step?, step: Step) -> Bool {
  left is some(side) and side.right == step.left and step.reach < side.reach
}

spec fn is_limit(limit: Int, step: Step, outer: Edge, except: Edge) -> Bool {
  limit == step.reach or every x in step.left..step.right {
    not except.has_column(x) and if reach_at(outer.steps, x) is some(reach) { limit <= reach }
  }
}

fn limit_of(step: Step, outer: Edge, except: Edge) -> Int {
  require step.left < step.right
  claim is_limit(result, step, outer, except)

  if not except.over(step.left, step.right).is_empty() { return step.reach }
  var limit = Int.max_value()
  for other in outer.over(step.left, step.right) { limit = min(limit, other.reach) }
  limit
}
