// Checks that a large text takes about as long with margins as it does with padding alone.
import outlines { Fragment, Span }
import random
import tasks

const count = 360_000
const times_as_long = 5

fn text_of(per_line: Int) -> List<Fragment> {
  var rng = random.new(1), fragments = List<Fragment>(), x = 0
  for at in 0..count {
    if at % per_line == 0 { x = 0 }
    line = at / per_line
    width = rng.between(8, 80)
    fragments.push(Fragment { line, x, y: 20 * line, width, height: 16 })
    x += width + 8
  }

  fragments
}

// Gives each run of this many fragments a span. Every second one has a smaller margin.
fn runs(size: Int, padding: Int, margin: Int) -> List<Span> {
  List.filled_by(count / size, at => Span {
    start: at * size,
    end: (at + 1) * size,
    padding,
    margin: max(0, margin - at % 2),
  })
}

fn halves(start: Int, end: Int, margin: Int) -> List<Span> {
  max_depth 64

  if end - start < 2 { return [] }
  middle = (start + end) / 2
  [
    Span { start, end: middle, padding: 2, margin, children: halves(start, middle, margin) },
    Span { start: middle, end, padding: 2, margin, children: halves(middle, end, margin) },
  ]
}

// Nests spans deeply around the first half of the text. Each margin fits in its parent's padding.
fn nest(margin: Int) -> List<Span> {
  var spans = List<Span>()
  for _ in 0..1000 {
    spans = [Span { start: 0, end: count / 2, padding: 30, margin, children: spans }]
  }

  spans
}

// Gives each of a text's shortest lines a span, inside two that have half of the text each.
fn sections(margin: Int) -> List<Span> {
  lines = runs(12, 2, min(margin, 3))
  middle = lines.size / 2
  [
    Span { start: 0, end: count / 2, padding: 2, margin, children: lines[..middle] },
    Span { start: count / 2, end: count, padding: 2, margin, children: lines[middle..] },
  ]
}

fn time(fragments: [Fragment], spans: [Span], most: Duration) -> Duration {
  limits = tasks.Limits { cpu: :total(most) }
  start = Clock.monotonic()
  _ = tasks.isolated(limits, f: () => outlines.arrange(fragments, spans).outlines.size)
  Clock.monotonic() - start
}

// Returns how many lengths of line make the margins cost too much.
fn count_failures(name: Str, padded: [Span], with_margins: [Span]) -> Int {
  var failures = 0
  for per_line in [12, 200] {
    fragments = text_of(per_line)
    ordinary = time(fragments, padded, most: 30s)
    _ = time(fragments, with_margins, most: max(ordinary, 100ms) * times_as_long) catch e {
      Log.line("{name}, {per_line} to a line: {e}")
      failures += 1
    }
  }

  failures
}

fn main() -> u8 {
  failures = count_failures("words", runs(1, 2, 0), runs(1, 2, 3))
    + count_failures("words far apart", runs(1, 2, 0), runs(1, 2, 0x7fff_ffff))
    + count_failures("a tree", halves(0, count, 0), halves(0, count, 3))
    + count_failures("paragraphs far apart", runs(6000, 2, 0), runs(6000, 2, 10_000))
    + count_failures("the whole text", runs(count, 2, 0), runs(count, 2, 0x7fff_ffff))
    + count_failures("sections far apart", sections(0), sections(0x7fff_ffff))
    + count_failures("a deep nest", nest(0), nest(30))

  if failures == 0 { 0 } else { 1 }
}
