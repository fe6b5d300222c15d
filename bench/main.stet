// Times the package on large texts of several shapes.
import outlines { Fragment, Span }
import random { Rng }

fn running_text(count: Int, per_line: Int) -> List<Fragment> {
  var rng = random.new(1), fragments = List<Fragment>(), x = 0
  for at in 0..count {
    if at % per_line == 0 { x = 0 }
    line = at / per_line
    width = rng.between(8, 80)
    fragments.push(Fragment { line, x, y: 20 * line, width, height: 16 })
    x += width + 8
  }

  fragments
}

// Splits the text at random, again and again, as a syntax tree does.
// allow(may-not-terminate): each part is smaller, and random splits go only about log n deep.
fn syntax_tree(edit rng: Rng, start: Int, end: Int, margin: Int) -> Span {
  if end - start == 1 { return Span { start, end, padding: 2, margin } }
  middle = rng.between(start + 1, end - 1)
  children: List<Span> = [
    syntax_tree(edit rng, start, middle, margin),
    syntax_tree(edit rng, middle, end, margin),
  ]
  Span { start, end, padding: 2, margin, children }
}

fn every_word(count: Int, margin: Int) -> Span {
  children = List.filled_by(count, at => Span { start: at, end: at + 1, padding: 2, margin })
  Span { start: 0, end: count, padding: 2, margin, children }
}

// Each span has one word and then all the rest, as in a linked list.
fn chain(count: Int, margin: Int) -> Span {
  var span = Span { start: count - 1, end: count, padding: 2, margin }
  for start in reverse 0..count - 1 {
    span = Span { start, end: count, padding: 2, margin, children: [span] }
  }

  span
}

fn time(name: Str, span: Span, per_line: Int) {
  fragments = running_text(span.end, per_line)
  spans: List<Span> = [span]
  start = Clock.monotonic()
  layout = outlines.arrange(fragments, spans)
  taken = Clock.monotonic() - start
  Console.print(
    "{name}: {span.end} fragments, {per_line} to a line, {layout.outlines.size} spans, {taken}"
  )
}

fn time_all(margin: Int) {
  Console.print("padding 2, margin {margin}")
  var rng = random.new(2)
  time("syntax tree", syntax_tree(edit rng, 0, 10_000, margin), 12)
  time("syntax tree", syntax_tree(edit rng, 0, 1_000_000, margin), 12)
  time("every word", every_word(1_000_000, margin), 12)
  for per_line in [50_000, 100_000] {
    time("syntax tree", syntax_tree(edit rng, 0, 100_000, margin), per_line)
    time("every word", every_word(100_000, margin), per_line)
  }

  for per_line in [12, 5000] { time("chain", chain(5000, margin), per_line) }
}

fn main() {
  // The last doesn't fit in a parent's padding.
  for margin in [0, 2, 3] { time_all(margin) }
}
