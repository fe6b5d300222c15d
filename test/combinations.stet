// Checks that a large text takes about as much time and memory as an ordinary one of the same size,
// for every combination of a tree, a padding, a spacing and a length of line.
import outlines { Fragment, Span }
import random { Rng }
import ./shared/cost { check, time, time_and_memory_limits }
import ./shared/texts { halves, running_text, runs }

const fragment_count = 150_000

// This is several times what any of the texts needs. Work that grows with the square of the text
// needs many times more.
const times_as_long = 10

type Tree = flat | balanced | left_chain | right_chain
type Padded = nothing | outermost | everything
type Spacing = spaced | touching | with_carets
type Lines = short | two_long | long_then_short

fn line_of(lines: Lines, at: Int) -> Int {
  half = fragment_count / 2
  match lines {
    :short => 1 + at / 12
    :two_long => at / half
    :long_then_short => if at < half { 0 } else { 1 + (at - half) / 12 }
  }
}

fn text_with(spacing: Spacing, lines: Lines) -> List<Fragment> {
  space = if spacing is :touching { 0 } else { 8 }
  running_text(fragment_count, at => line_of(lines, at), space, has_carets: spacing is :with_carets)
}

// Puts the siblings in any order, at every depth.
fn shuffle(edit rng: Rng, edit spans: List<Span>) {
  max_depth 64

  for edit span in spans { shuffle(edit rng, edit span.children) }
  rng.shuffle(edit spans)
}

fn spans_of(tree: Tree, padded: Padded) -> List<Span> {
  padding = if padded is :everything { 2 } else { 0 }
  var rng = random.new(2), children = List<Span>()
  match tree {
    :flat => children = runs(fragment_count, size: 1, padding)
    :balanced => children = halves(0, fragment_count, padding)
    :left_chain => for end in 1..fragment_count {
      children = [Span { start: 0, end, padding, children }]
    }
    :right_chain => for start in reverse 1..fragment_count {
      children = [Span { start, end: fragment_count, padding, children }]
    }
  }

  if tree is :flat | :balanced { shuffle(edit rng, edit children) }
  [
    Span {
      start: 0,
      end: fragment_count,
      padding: if padded is :nothing { 0 } else { 2 },
      children,
    },
  ]
}

// Returns how many texts go over a limit with these spans.
fn count_failures(tree: Tree, padded: Padded) -> Int {
  spans = spans_of(tree, padded)
  ordinary = time(time_and_memory_limits(30s, fragment_count), text_with(:spaced, :short), spans)
  limits = time_and_memory_limits(ordinary * times_as_long, fragment_count)

  var failures = 0
  for spacing in Spacing.all {
    for lines in Lines.all {
      name = "{tree.name}, {padded.name} padded, {spacing.name}, {lines.name}"
      failures += check(name, limits, text_with(spacing, lines), spans)
    }
  }

  failures
}

fn main() -> u8 {
  var failures = 0
  for tree in Tree.all {
    for padded in Padded.all {
      // Each outline of a padded chain steps out around all those inside it, so the number of steps
      // is quadratic.
      if padded is :everything and tree is :left_chain | :right_chain { continue }
      failures += count_failures(tree, padded)
    }
  }

  if failures == 0 { 0 } else { 1 }
}
