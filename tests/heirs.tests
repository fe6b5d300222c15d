// Checks that spans which share a shape get the outlines that they would with one each.
import outlines { Span, arrange }
import random { Rng }
import /src/enclose
import /src/heirs { Sharing }
import /src/tree
import ./samples { Sample, random_sample, seeds_from }

// Makes a chain that loses a few fragments at either end of each span. Those may have spans too.
fn chain(edit rng: Rng, start: Int, end: Int) -> Span {
  left = start + rng.below(min(3, end - start))
  right = end - rng.below(min(3, end - left))
  var children = List<Span>()
  if start < left and rng.chance(0.6) { children.push(operand(edit rng, start, left)) }
  if right < end and rng.chance(0.6) { children.push(operand(edit rng, right, end)) }
  if end - start > 1 {
    children.insert(rng.below(children.size + 1), chain(edit rng, left, right))
  }

  Span { start, end, padding: if rng.chance(0.05) { 1 } else { 0 }, children }
}

fn operand(edit rng: Rng, start: Int, end: Int) -> Span {
  padding = rng.below(3)
  children: List<Span> = if rng.chance(0.3) { [operand(edit rng, start, start + 1)] } else { [] }
  Span { start, end, padding, margin: rng.below(2 * padding + 1), children }
}

fn chained_sample(seed: u32, most_lines: Int, most_per_line: Int) -> Sample {
  var rng = random.new(seed), sample = random_sample(seed, most_lines, most_per_line)
  if not sample.fragments.is_empty() { sample.spans = [chain(edit rng, 0, sample.fragments.size)] }
  sample
}

fn expect_same_outlines(sample: Sample, min_step: Int, sharing: Sharing) {
  moved = arrange(sample.fragments, sample.spans).fragments
  nesting = tree.flatten(sample.spans, moved.size)
  expect enclose.outlines_of(moved, nesting, min_step, sharing)
    == enclose.outlines_of(moved, nesting, min_step, :off)
}

test "sharing shapes changes no outline" (seed: u32) {
  min_step = each(0, 2, 4, 1000)
  for next in seeds_from(seed, count: 5) {
    expect_same_outlines(random_sample(next), min_step, :always)
    expect_same_outlines(chained_sample(next, most_lines: 4, most_per_line: 10), min_step, :always)
  }
}

test "a chain over long lines gets the same outlines too" {
  sample = chained_sample(u32(each(0..12)), most_lines: 3, most_per_line: 200)
  expect_same_outlines(sample, min_step: each(2, 5), sharing: :where_it_pays)
}
