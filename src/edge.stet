// The top or the bottom edge of a shape, as a skyline.
import ./overflow

part proofs/blocks, proofs/edge

// It's quick to move or copy this many steps. Most edges have fewer in all.
const few_steps = 64

// A level stretch of an edge. reach is how far out it lies: y on a bottom edge, and -y on a top
// one. So a larger reach always means a larger shape, and the same code serves both.
pub data Step { left: Int, right: Int, reach: Int }

// The steps run from left to right, and there may be gaps between them. None is empty, and two that
// touch have different reaches.
//
// They're kept in blocks, so that a change anywhere only moves the steps near it.
pub type Edge {
  pub readonly steps: ProofOnly<List<Step>> = proof_only([]),
  first: List<Step> = [],  // This is block 0, and is all that most edges need.
  later: List<List<Step>> = [],
}
  claim are_in_order(@steps) and is_split(@steps, @first, @later)

// Some of one block's steps.
type Stretch { block: Int, start: Int, end: Int }

pub fn Edge.new() -> Edge {
  claim every x: Int { reach_at(result.steps, x) is none }

  Edge {}
}

// Makes an edge from steps that already run from left to right.
pub fn Edge.of(take steps: List<Step>) -> Edge {
  proved require are_in_order(steps)
  claim result.steps == old steps

  Edge { steps: proof_only(steps), first: steps }
}

// Returns the steps, from left to right.
pub fn Edge.list(self) -> List<Step> {
  claim result == @steps

  if @later.is_empty() { copy @first } else { @first + @later.flat_map(block => block) }
}

// Whether an edge has more than a few steps, or is still in several blocks from when it had.
pub fn Edge.is_long(self) -> Bool { @first.size > few_steps or not @later.is_empty() }

fn Edge.block(self, at: Int) -> read List<Step> {
  proved require 0 <= at <= @later.size

  if at == 0 { @first } else { @later[at - 1] }
}

// Returns the first and the last of the blocks that may have a step that touches some columns.
fn Edge.blocks_near(self, left: Int, right: Int) -> (Int, Int) {
  claim 0 <= result.0 <= result.1 <= @later.size
  claim every step in before(@first, @later, result.0) { step.right < left }
  claim every step in joined(@later[result.1..]) { right < step.left }

  from = @later.partition_point(block => block[0].left < left)
  to = from + @later[from..].partition_point(block => block[0].left <= right)
  proof blocks_are_in_order(@steps, @first, @later, to)
  (from, to)
}

// Brings the steps that touch some columns into one block, and returns where they are.
fn Edge.gather(edit self, left: Int, right: Int) -> Stretch {
  proved require left < right
  claim @steps == old @steps and @has_touching(result, left, right)

  (from, to) = @blocks_near(left, right)
  if from < to {
    more = @later[from..to].flat_map(block => block)
    @later.remove_range(from, to)
    if from == 0 { @first.append(more) } else { @later[from - 1].append(more) }
    proof blocks_are_joined(@steps, old @first, old @later, from, to, @first, @later)
  }

  block = @block(from)
  proof blocks_are_in_order(@steps, @first, @later, from)
  Stretch {
    block: from,
    start: block.partition_point(step => step.right < left),
    end: block.partition_point(step => step.left <= right),
  }
}

// Puts some steps in place of a stretch. A block is split if it gets large, or dropped if it's
// empty.
fn Edge.replace(edit self, stretch: Stretch, take steps: List<Step>) {
  proved require @has(stretch) and are_in_order(@replaced(stretch, steps))
  claim @steps == (old self).replaced(stretch, old steps)

  Stretch { block: at, start, end } = stretch
  proof joined_around(@first, @later, at)
  @steps = proof_only(@replaced(stretch, steps))
  edit block = if at == 0 { @first } else { @later[at - 1] }
  block.replace_range(start, end, steps)
  if block.size > 2 * few_steps {
    half = block.split_off(block.size / 2)
    block.shrink_to_fit()
    @later.insert(at, half)
    proof joined_in_two(@later[at..], 1)
    prove @later[at + 1..] == (old @later)[at..]
  } else if block.is_empty() and at > 0 {
    _ = @later.remove(at - 1)
    proof joined_in_two(@later, at - 1)
    prove @later[..at - 1] == (old @later)[..at - 1] and @later[at - 1..] == (old @later)[at..]
    return
  }

  proof joined_around(@first, @later, at)
  prove before(@first, @later, at) == before(old @first, old @later, at)
}

// Pushes the edge out to a step, wherever it isn't that far out already.
pub fn Edge.cover(edit self, step: Step) {
  proved require step.fits_step_bound()
  claim every x: Int {
    reach_at(@steps, x) == further(reach_at(old @steps, x), step.reach_at(x))
  }

  if step.left >= step.right { return }

  // This takes in the steps that only touch the new one, since they may join it.
  touching = @gather(step.left, step.right)
  @replace(touching, merge(@block(touching.block)[touching.start..touching.end], step))
}

// Makes the columns from left up to right the same as another edge's, gaps and all.
pub fn Edge.paste(edit self, source: Edge, left: Int, right: Int) {
  proved require left < right and overflow.fits_step_bound(left) and overflow.fits_step_bound(right)
  claim every x: Int {
    reach_at(@steps, x) == reach_at(if left <= x < right { source.steps } else { old @steps }, x)
  }

  touching = @gather(left, right)
  old_steps = @block(touching.block)[touching.start..touching.end]
  @replace(touching, splice(old_steps, source.over(left, right), left, right))
}

// Returns the parts of some new steps that are in a range of columns, between the parts of the old
// ones that are outside it.
fn splice(touching: [Step], steps: [Step], left: Int, right: Int) -> List<Step> {
  proved require left < right and overflow.fits_step_bound(left) and overflow.fits_step_bound(right)
  proved require are_in_order(touching)
    and every step in touching { left <= step.right and step.left <= right }
  proved require are_in_order(steps) and every step in steps { step.is_over(left, right) }
  spec from = if touching.is_empty() { left } else { min(left, touching[0].left) }
  spec to = if touching.is_empty() { right } else { max(right, touching[touching.size - 1].right) }
  claim are_between(result, from, to)
  claim every x: Int {
    reach_at(result, x) == reach_at(if left <= x < right { steps } else { touching }, x)
  }

  var spliced = List<Step>()
  if touching.first() is some(step) { join(edit spliced, Step { ..step, right: left }) }
  for done, step in steps {
    invariant every x: Int {
      reach_at(spliced, x)
        == if x < left {
          reach_at(touching, x)
        } else if x < right {
          reach_at(steps[..done], x)
        } else {
          none
        }
    }

    join(edit spliced, Step { ..step, left: max(step.left, left), right: min(step.right, right) })
  }

  if touching.last() is some(step) { join(edit spliced, Step { ..step, left: right }) }
  spliced
}

// Returns the further of a step and of some others that it touches, in each of their columns.
fn merge(touching: [Step], step: Step) -> List<Step> {
  require step.left < step.right
  proved require step.fits_step_bound()
  proved require are_in_order(touching)
    and every other in touching { step.left <= other.right and other.left <= step.right }
  claim is_merged(touching, step, result)

  spec from = if touching.is_empty() { step.left } else { min(step.left, touching[0].left) }
  var merged = List<Step>(), rest = step
  for done, old_step in touching {
    invariant rest.left
      == if done == 0 { step.left } else { min(step.right, touching[done - 1].right) }
    invariant are_between(merged, from, if done == 0 { from } else { touching[done - 1].right })
    invariant every x: Int {
      reach_at(merged, x) == further(
        reach_at(touching[..done], x),
        if x < rest.left { step.reach_at(x) } else { none },
      )
    }

    prove every x: Int {
      reach_at(touching[..done + 1], x)
        == further(reach_at(touching[..done], x), old_step.reach_at(x))
    }

    left = old_step.left.clamp(step.left, step.right)
    right = old_step.right.clamp(step.left, step.right)
    join(edit merged, Step { ..rest, right: left })
    join(edit merged, Step { ..old_step, right: left })
    join(edit merged, Step { left, right, reach: max(old_step.reach, step.reach) })
    join(edit merged, Step { ..old_step, left: right })
    rest.left = right
  }

  join(edit merged, rest)
  merged
}

fn join(edit steps: List<Step>, step: Step) {
  proved require step.fits_step_bound()
  proved require are_in_order(steps)
    and (step.left >= step.right or every other in steps { other.right <= step.left })
  claim are_in_order(steps)
  claim if step.left >= step.right {
    steps == old steps
  } else {
    are_between(
      steps,
      if (old steps).is_empty() { step.left } else { (old steps)[0].left },
      step.right,
    )
  }

  claim every x: Int {
    reach_at(steps, x) == further(reach_at(old steps, x), step.reach_at(x))
  }

  if step.left >= step.right { return }
  if edit steps.last() is some(last) and last.right == step.left and last.reach == step.reach {
    last.right = step.right
  } else {
    steps.push(step)
  }
}

// Returns the steps that have a column from left up to right.
pub fn Edge.over(self, left: Int, right: Int) -> List<Step> {
  require left < right
  claim every step in result {
    @steps.has(step) and step.fits_step_bound() and step.is_over(left, right)
  }

  claim are_in_order(result)
  claim every x in left..right { reach_at(result, x) == reach_at(@steps, x) }

  claim every x in left..right {
    if reach_at(@steps, x) is some(reach) {
      any step in result { step.reach == reach }
    }
  }

  (from, to) = @blocks_near(left, right)
  var found = List<Step>()
  for at in from..to + 1 {
    invariant every step in found {
      before(@first, @later, at).has(step) and @steps.has(step) and step.is_over(left, right)
    }

    invariant every step in before(@first, @later, at) {
      if step.is_over(left, right) { found.has(step) }
    }

    proof blocks_are_in_order(@steps, @first, @later, at)
    block = @block(at)
    start = block.partition_point(step => step.right <= left)
    end = block.partition_point(step => step.left < right)
    found.extend(block[start..end])
  }

  proof one_more_block(@first, @later, to)
  found
}
