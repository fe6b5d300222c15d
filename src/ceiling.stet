// A finished edge, which can say how far it reaches across many steps without looking at each.
import ./edge { Edge, Step, reach_at }
import ./groups { Group, pair_to_join }
import ./overflow

// Its summary is the least reach of its steps.
type StepGroup = Group<Int>

pub type Ceiling { pub readonly steps: List<Step>, groups: List<StepGroup> }
  claim edge.are_in_order(@steps) and @groups.size == @steps.size and are_groups(@groups, @steps)

pub fn Ceiling.new(outer: Edge) -> Ceiling {
  claim result.steps == outer.steps

  steps = outer.list()
  var groups = List<StepGroup>()
  for last, step in steps {
    // Each step so far has its group, whose summary is beyond none of the group's steps.
    invariant groups.size == last and are_groups(groups, steps)

    var group = Group { size: 1, summary: step.reach }
    if pair_to_join(groups) is some((first, second)) {
      group.size += first.size + second.size
      group.summary = min(step.reach, min(first.summary, second.summary))
    }

    groups.push(group)
  }

  Ceiling { steps, groups }
}

// Returns the least reach in the columns from left up to right, or none if they're all in gaps.
pub fn Ceiling.least_reach(self, left: Int, right: Int) -> Int? {
  claim if result is some(least) { overflow.fits_step_bound(least) }
  claim every x in left..right {
    if reach_at(@steps, x) is some(reach) { result is some(least) and least <= reach }
  }

  start = @steps.partition_point(step => step.right <= left)
  var end = @steps.partition_point(step => step.left < right)
  if start >= end { return none }

  spec after = end
  var least = @steps[start].reach
  while end > start {
    decreases end
    invariant every i in end..after { least <= @steps[i].reach }

    group = @groups[end - 1]
    is_inside = group.size <= end - start
    least = min(least, if is_inside { group.summary } else { @steps[end - 1].reach })
    end -= if is_inside { group.size } else { 1 }
  }

  least
}

spec fn is_group(size: Int, least_reach: Int, steps: [Step], last: Int) -> Bool {
  1 <= size <= last + 1 <= steps.size
    and overflow.fits_step_bound(least_reach)
    and every i in last + 1 - size..last + 1 { least_reach <= steps[i].reach }
}

spec fn are_groups(groups: [StepGroup], steps: [Step]) -> Bool {
  every at, group in groups { is_group(group.size, group.summary, steps, at) }
}
