import outlines { BadFragment, BadSpan, Fragment, Span, arrange }
import ./model
import ./samples {
  Sample, aligned_samples, large_sample, lefts, random_sample, random_samples, span, tops,
  with_alignments, words,
}

test "padding that fits in a space moves nothing" {
  expect lefts(["a b c"], [span(0, 1, 4), span(1, 2, 6)]) == [0, 20, 40]
}

test "a space widens by just what's missing, and the rest of its line moves along" {
  expect lefts(["a b c", "d e"], [span(0, 1, 7), span(1, 2, 6)]) == [0, 23, 43, 0, 20]
}

test "nested paddings add up, apart from those around both neighbors" {
  inner = span(1, 2, 8, [span(1, 2, 5)])
  expect lefts(["a b c d"], [span(0, 3, 20, [inner])]) == [0, 23, 46, 76]
}

test "an outline hangs past the edge of the text, so a line keeps its indentation" {
  expect lefts(["a", "  b"], [span(0, 2, 9, [span(1, 2, 9)])]) == [0, 20]
}

test "lines part for the outlines between them, and later lines move along" {
  expect tops(["a", "b c", "d"], [span(0, 1, 3), span(1, 2, 4)]) == [0, 17, 17, 31]
}

test "a span's own lines need no room between them" {
  expect tops(["a b", "c d", "e"], [span(0, 5, 50)]) == [0, 0, 12, 12, 24]
}

test "outlines that pass each other need no room" {
  expect tops(["a", "  b"], [span(0, 1, 5), span(1, 2, 5)]) == [0, 12]
  expect tops(["a", "  b"], [span(0, 1, 5), span(1, 2, 6)]) == [0, 21]
}

test "an outline that reaches past a short line still moves the next one" {
  expect tops(["      a", "b", "      c"], [span(0, 1, 10), span(2, 3, 10)]) == [0, 12, 30]
}

test "an outline may reach into a space, unless that would cut another span in two" {
  lines: List<Str> = ["a     b", "   c"]
  expect tops(lines, [span(2, 3, 5)]) == [0, 0, 12]
  expect tops(lines, [span(0, 3, 1, [span(2, 3, 5)])]) == [0, 0, 12]
  expect tops(lines, [span(0, 2, 1), span(2, 3, 5)]) == [0, 0, 16]
}

test "bad input is refused" {
  expect arrange(words(["a b"]).reversed(), []) fails BadFragment { index: 1, .. }
  expect arrange([], [span(0, 1, 0)]) fails BadSpan { index: 0, .. }
}

expect arrange([], []).fragments.is_empty()

fn without_padding(spans: [Span]) -> List<Span> {
  spans.map(each_span => Span {
    ..each_span,
    padding: 0,
    margin: 0,
    children: without_padding(each_span.children),
  })
}

test "with no padding, nothing moves" (seed: u32) {
  sample = random_sample(seed)
  expect arrange(sample.fragments, without_padding(sample.spans)).fragments == sample.fragments

  aligned = with_alignments(sample, seed).fragments
  expect arrange(aligned, without_padding(sample.spans)).fragments == aligned
}

fn expect_just_enough_room(sample: Sample) {
  given = sample.fragments
  moved = arrange(given, sample.spans).fragments
  expect moved.map(f => (f.line, f.width, f.height)) == given.map(f => (f.line, f.width, f.height))
  expect moved.map(f => f.aligned_with) == given.map(f => f.aligned_with)
  expect model.has_room(moved, 0, moved.size, sample.spans)

  var drop_before = 0
  for at, fragment in moved {
    drop = fragment.y - given[at].y
    if at > 0 and given[at - 1].line == fragment.line {
      space = given[at].x - given[at - 1].x - given[at - 1].width
      expect fragment.x - moved[at - 1].x - moved[at - 1].width
        == max(space, model.width_needed_after(at - 1, sample.spans))
      expect drop == drop_before
    } else {
      expect fragment.x == model.start_of_line(given[at], moved, sample.spans)
      expect drop >= drop_before
      if drop > drop_before {
        raised = moved[..at] + moved[at..].map(f => Fragment { ..f, y: f.y - 1 })
        expect not model.has_room(raised, 0, raised.size, sample.spans)
      }
    }

    drop_before = drop
  }
}

test "there's room for every outline, and wouldn't be with one unit less" (seed: u32) {
  for sample in random_samples(seed) { expect_just_enough_room(sample) }
}

test "a larger text gets just enough room too" {
  expect_just_enough_room(large_sample(u32(each(0..24))))
}

test "a text with aligned lines gets just enough room" (seed: u32) {
  for sample in aligned_samples(seed) { expect_just_enough_room(sample) }
}

test "a larger text with aligned lines gets just enough room too" {
  seed = u32(each(0..24))
  expect_just_enough_room(with_alignments(large_sample(seed), seed))
}
