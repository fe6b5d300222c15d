// Arranges half a million fragments on one line, as in a minified file, with a span for each.
import outlines { Fragment, Span }
import random
import ./shared/cost { check, time_limit }
import ./shared/texts { runs }

const count = 500_000

// This is ten times as long as either text should take.
const most_time = 8s

fn padded_words() -> Int {
  words = List.filled_by(count, at => Fragment { line: 0, x: 20 * at, y: 0, width: 10, height: 10 })
  spans = runs(count, size: 1, padding: 2)
  check(
    "padded words",
    time_limit(most_time),
    words,
    spans,
    layout => layout.outlines.size == count,
  )
}

// Only the outer span has padding, and it has to step out around every second caret.
fn shuffled_carets() -> Int {
  carets = List.filled_by(count, at => Fragment {
    line: 0,
    x: 20 * at,
    y: 0,
    width: 0,
    height: 10 + at % 2,
  })

  var rng = random.new(1), children = runs(count, size: 1, padding: 0)
  rng.shuffle(edit children)
  spans: List<Span> = [Span { start: 0, end: count, padding: 2, children }]
  check("shuffled carets", time_limit(most_time), carets, spans, layout => {
    layout.outlines.size == count + 1
  })
}

fn main() -> u8 {
  if padded_words() + shuffled_carets() == 0 { 0 } else { 1 }
}
