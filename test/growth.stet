// Checks that a large text takes about as much time and memory as an ordinary one of the same size,
// whatever its tree, its padding, its spacing and its lines are. It's a script because only
// optimized code is fast enough.
import outlines { Fragment, Span }
import random { Rng }
import tasks

const fragment_count = 150_000

// These are several times what any of the texts needs. Work that grows with the square of the text
// needs many times more.
const bytes_per_fragment = 4000
const times_as_long = 10

type Tree = flat | balanced | left_chain | right_chain
type Padded = nothing | outermost | everything
type Spacing = spaced | touching | with_carets
type Lines = short | two_long | long_then_short

fn starts_line(lines: Lines, at: Int) -> Bool {
  match lines {
    :short => at % 12 == 0
    :two_long => at == fragment_count / 2
    :long_then_short => at >= fragment_count / 2 and at % 12 == 0
  }
}

// In a text with carets, every third fragment has no width, and is taller than the words.
fn text_of(spacing: Spacing, lines: Lines) -> List<Fragment> {
  var rng = random.new(1), fragments = List<Fragment>(), line = 0, x = 0
  for at in 0..fragment_count {
    if starts_line(lines, at) {
      line += 1
      x = 0
    }

    is_caret = spacing is :with_carets and at % 3 == 1
    width = if is_caret { 0 } else { rng.between(8, 80) }
    fragments.push(Fragment {
      line,
      x,
      y: 20 * line,
      width,
      height: if is_caret { 18 } else { 16 },
    })

    x += width + if spacing is :touching { 0 } else { 8 }
  }

  fragments
}

// Halves the fragments again and again, and gives the halves in any order.
fn halves(edit rng: Rng, start: Int, end: Int, padding: Int) -> List<Span> {
  max_depth 64

  if end - start < 2 { return [] }
  middle = (start + end) / 2
  var spans: List<Span> = [
    Span { start, end: middle, padding, children: halves(edit rng, start, middle, padding) },
    Span { start: middle, end, padding, children: halves(edit rng, middle, end, padding) },
  ]

  rng.shuffle(edit spans)
  spans
}

fn spans_of(tree: Tree, padded: Padded) -> List<Span> {
  padding = if padded is :everything { 2 } else { 0 }
  var rng = random.new(2), children = List<Span>()
  match tree {
    :flat => {
      children = List.filled_by(fragment_count, at => Span { start: at, end: at + 1, padding })
      rng.shuffle(edit children)
    }
    :balanced => children = halves(edit rng, 0, fragment_count, padding)
    :left_chain => for end in 1..fragment_count {
      children = [Span { start: 0, end, padding, children }]
    }
    :right_chain => for start in reverse 1..fragment_count {
      children = [Span { start, end: fragment_count, padding, children }]
    }
  }

  [
    Span {
      start: 0,
      end: fragment_count,
      padding: if padded is :nothing { 0 } else { 2 },
      children,
    },
  ]
}

// Returns how long it takes to arrange a text, or fails if it goes over a limit.
fn time(fragments: [Fragment], spans: [Span], most: Duration) -> Duration {
  limits = tasks.Limits { cpu: :total(most), memory: bytes_per_fragment * fragment_count }
  start = Clock.monotonic()
  _ = tasks.isolated(limits, f: () => outlines.arrange(fragments, spans).outlines.size)
  Clock.monotonic() - start
}

// Returns how many texts go over a limit with these spans.
fn count_failures(tree: Tree, padded: Padded) -> Int {
  spans = spans_of(tree, padded)
  ordinary = time(text_of(:spaced, :short), spans, most: 30s)

  var failures = 0
  for spacing in Spacing.all {
    for lines in Lines.all {
      _ = time(text_of(spacing, lines), spans, most: ordinary * times_as_long) catch e {
        Log.line("{tree.name}, {padded.name} padded, {spacing.name}, {lines.name}: {e}")
        failures += 1
      }
    }
  }

  failures
}

fn main() -> u8 {
  var failures = 0
  for tree in Tree.all {
    for padded in Padded.all {
      // Each outline of a padded chain steps out around all those inside it, so the number of steps
      // is quadratic.
      if padded is :everything and tree is :left_chain | :right_chain { continue }
      failures += count_failures(tree, padded)
    }
  }

  if failures == 0 { 0 } else { 1 }
}
