// A finished edge, which can say how far it reaches across many steps without looking at each.
import ./edge { Edge, Step, reach_at }
import ./overflow

// A step and some of those just before it. The sizes are powers of two, as in a Fenwick tree.
type Group { size: StepCount, least_reach: Int }

// This shows an importer that a loop over groups ends, without proving any claims.
type StepCount = Int where it >= 1

pub type Ceiling { pub readonly steps: List<Step>, groups: List<Group> }
  claim edge.are_in_order(@steps) and @groups.size == @steps.size and are_groups(@groups, @steps)

pub fn Ceiling.new(outer: Edge) -> Ceiling {
  claim result.steps == outer.steps

  steps = outer.list()
  var groups = List<Group>()
  for last, step in steps {
    invariant groups.size == last and are_groups(groups, steps)

    var size = 1, least_reach = step.reach
    while size <= last and groups[last - size].size == size {
      decreases last - size

      least_reach = min(least_reach, groups[last - size].least_reach)
      size *= 2
    }

    groups.push(Group { size, least_reach })
  }

  Ceiling { steps, groups }
}

// Returns the least reach in the columns from left up to right, or none if they're all in gaps.
pub fn Ceiling.least_reach(self, left: Int, right: Int) -> Int? {
  claim if result is some(least) { overflow.fits_step_bound(least) }
  claim every x in left..right {
    if reach_at(@steps, x) is some(reach) { result is some(least) and least <= reach }
  }

  start = @steps.partition_point(step => step.right <= left)
  var end = @steps.partition_point(step => step.left < right)
  if start >= end { return none }

  spec after = end
  var least = @steps[start].reach
  while end > start {
    decreases end
    invariant every i in end..after { least <= @steps[i].reach }

    group = @groups[end - 1]
    is_inside = group.size <= end - start
    least = min(least, if is_inside { group.least_reach } else { @steps[end - 1].reach })
    end -= if is_inside { group.size } else { 1 }
  }

  least
}

spec fn is_group(size: Int, least_reach: Int, steps: [Step], last: Int) -> Bool {
  1 <= size <= last + 1 <= steps.size
    and overflow.fits_step_bound(least_reach)
    and every i in last + 1 - size..last + 1 { least_reach <= steps[i].reach }
}

spec fn are_groups(groups: [Group], steps: [Step]) -> Bool {
  every at, group in groups { is_group(group.size, group.least_reach, steps, at) }
}
