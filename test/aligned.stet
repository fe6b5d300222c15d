// Checks that aligning each of 100,000 lines with the one above takes about as long as aligning
// none.
import outlines { Fragment, Span }
import ./shared/cost { check, time, time_limit }
import ./shared/texts { halves, running_text, runs }

const line_count = 100_000
const per_line = 4
const count = line_count * per_line

// An outline around a staircase has a step for each line, which can cost a few times as much.
const times_as_long = 8

// Aligns each line with the word in this column of the line above. Any column but the first makes a
// staircase, which is there from the start if the text is lined up.
fn aligned_text(column: Int, is_lined_up: Bool) -> List<Fragment> {
  var fragments = running_text(count, at => at / per_line, space: 2)
  for start in per_line..count by per_line {
    named = start - per_line + column
    fragments[start].aligned_with = named
    shift = if is_lined_up { fragments[named].x } else { 0 }
    for at in start..start + per_line { fragments[at].x += shift }
  }

  fragments
}

// Returns how many ways of aligning the lines cost too much with these spans.
fn count_failures(name: Str, spans: [Span]) -> Int {
  var failures = 0
  for column in [0, 1, per_line - 1] {
    for is_lined_up in [true, false] {
      aligned = aligned_text(column, is_lined_up)
      ordinary =
        time(time_limit(30s), aligned.map(f => Fragment { ..f, aligned_with: none }), spans)
      limits = time_limit(max(ordinary, 100ms) * times_as_long)
      failures += check("{name}, column {column}, lined up {is_lined_up}", limits, aligned, spans)
    }
  }

  failures
}

fn main() -> u8 {
  words = runs(count, size: 1, padding: 2, margin: 2)
  failures = count_failures("words", words)
    + count_failures("the whole text", runs(count, size: count, padding: 2, margin: 2))
    + count_failures("words in the whole text", [
      Span { start: 0, end: count, padding: 2, children: words },
    ])
    + count_failures("a tree", halves(0, count, padding: 2, margin: 2))

  if failures == 0 { 0 } else { 1 }
}
