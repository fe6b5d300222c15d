// Checks that a large text takes about as long with margins as it does with padding alone.
import outlines { Span }
import ./shared/cost { check, time, time_limit }
import ./shared/texts { halves, running_text, runs }

const count = 360_000
const times_as_long = 5

// Gives each run of this many fragments a span with padding 2. Every second one has a smaller
// margin.
fn uneven_runs(size: Int, margin: Int) -> List<Span> {
  var spans = runs(count, size, padding: 2, margin)
  for at in 1..spans.size by 2 { spans[at].margin = max(0, margin - 1) }
  spans
}

// Nests spans deeply around the first half of the text. Each margin fits in its parent's padding.
fn nest(margin: Int) -> List<Span> {
  var spans = List<Span>()
  for _ in 0..1000 {
    spans = [Span { start: 0, end: count / 2, padding: 30, margin, children: spans }]
  }

  spans
}

// Gives each of a text's shortest lines a span, inside two that have half of the text each.
fn sections(margin: Int) -> List<Span> {
  lines = uneven_runs(12, min(margin, 3))
  middle = lines.size / 2
  [
    Span { start: 0, end: count / 2, padding: 2, margin, children: lines[..middle] },
    Span { start: count / 2, end: count, padding: 2, margin, children: lines[middle..] },
  ]
}

// Returns how many lengths of line make the margins cost too much.
fn count_failures(name: Str, padded: [Span], with_margins: [Span]) -> Int {
  var failures = 0
  for per_line in [12, 200] {
    fragments = running_text(count, at => at / per_line)
    ordinary = time(time_limit(30s), fragments, padded)
    limits = time_limit(max(ordinary, 100ms) * times_as_long)
    failures += check("{name}, {per_line} to a line", limits, fragments, with_margins)
  }

  failures
}

fn main() -> u8 {
  failures = count_failures("words", uneven_runs(1, 0), uneven_runs(1, 3))
    + count_failures("words far apart", uneven_runs(1, 0), uneven_runs(1, 0x7fff_ffff))
    + count_failures(
      "a tree",
      halves(0, count, padding: 2),
      halves(0, count, padding: 2, margin: 3),
    )
    + count_failures("paragraphs far apart", uneven_runs(6000, 0), uneven_runs(6000, 10_000))
    + count_failures("the whole text", uneven_runs(count, 0), uneven_runs(count, 0x7fff_ffff))
    + count_failures("sections far apart", sections(0), sections(0x7fff_ffff))
    + count_failures("a deep nest", nest(0), nest(30))

  if failures == 0 { 0 } else { 1 }
}
