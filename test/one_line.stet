// Arranges half a million fragments on one line, as in a minified file, with a span for each.
import outlines { Fragment, Span }
import random
import tasks

const count = 500_000

// Fails if it takes over ten times as long as it should.
fn outline_count(fragments: [Fragment], spans: [Span]) -> Int {
  limits = tasks.Limits { cpu: :total(8s) }
  tasks.isolated(limits, f: () => outlines.arrange(fragments, spans).outlines.size)
}

fn padded_words() -> Int {
  words = List.filled_by(count, at => Fragment { line: 0, x: 20 * at, y: 0, width: 10, height: 10 })
  outline_count(words, List.filled_by(count, at => Span { start: at, end: at + 1, padding: 2 }))
}

// Only the outer span has padding, and it has to step out around every second caret.
fn shuffled_carets() -> Int {
  carets = List.filled_by(count, at => Fragment {
    line: 0,
    x: 20 * at,
    y: 0,
    width: 0,
    height: 10 + at % 2,
  })

  var rng = random.new(1), children = List.filled_by(count, at => Span { start: at, end: at + 1 })
  rng.shuffle(edit children)
  outline_count(carets, [Span { start: 0, end: count, padding: 2, children }])
}

fn main() -> u8 {
  if padded_words() == count and shuffled_carets() == count + 1 { 0 } else { 1 }
}
