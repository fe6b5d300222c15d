// Checks that aligning each of 100,000 lines with the one above takes about as long as aligning
// none.
import outlines { Fragment, Span }
import random
import tasks

const line_count = 100_000
const per_line = 4
const count = line_count * per_line

// An outline around a staircase has a step for each line, which can cost a few times as much.
const times_as_long = 8

// Aligns each line with the word in this column of the line above. Any column but the first makes a
// staircase, which is there from the start if the text is lined up.
fn text_of(column: Int, is_lined_up: Bool) -> List<Fragment> {
  var rng = random.new(1), fragments = List<Fragment>(), x = 0
  for at in 0..count {
    var aligned_with: Int? = none
    if at > 0 and at % per_line == 0 {
      named = at - per_line + column
      aligned_with = named
      x = if is_lined_up { fragments[named].x } else { 0 }
    }

    line = at / per_line
    width = rng.between(8, 80)
    fragments.push(Fragment { line, x, y: 20 * line, width, height: 16, aligned_with })
    x += width + 2
  }

  fragments
}

fn runs(size: Int) -> List<Span> {
  List.filled_by(count / size, at => Span {
    start: at * size,
    end: (at + 1) * size,
    padding: 2,
    margin: 2,
  })
}

fn halves(start: Int, end: Int) -> List<Span> {
  max_depth 64

  if end - start < 2 { return [] }
  middle = (start + end) / 2
  [
    Span { start, end: middle, padding: 2, margin: 2, children: halves(start, middle) },
    Span { start: middle, end, padding: 2, margin: 2, children: halves(middle, end) },
  ]
}

fn time(fragments: [Fragment], spans: [Span], most: Duration) -> Duration {
  limits = tasks.Limits { cpu: :total(most) }
  start = Clock.monotonic()
  _ = tasks.isolated(limits, f: () => outlines.arrange(fragments, spans).outlines.size)
  Clock.monotonic() - start
}

// Returns how many ways of aligning the lines cost too much with these spans.
fn count_failures(name: Str, spans: [Span]) -> Int {
  var failures = 0
  for column in [0, 1, per_line - 1] {
    for is_lined_up in [true, false] {
      aligned = text_of(column, is_lined_up)
      ordinary = time(aligned.map(f => Fragment { ..f, aligned_with: none }), spans, most: 30s)
      _ = time(aligned, spans, most: max(ordinary, 100ms) * times_as_long) catch e {
        Log.line("{name}, column {column}, lined up {is_lined_up}: {e}")
        failures += 1
      }
    }
  }

  failures
}

fn main() -> u8 {
  failures = count_failures("words", runs(1))
    + count_failures("the whole text", runs(count))
    + count_failures("words in the whole text", [
      Span { start: 0, end: count, padding: 2, children: runs(1) },
    ])
    + count_failures("a tree", halves(0, count))

  if failures == 0 { 0 } else { 1 }
}
