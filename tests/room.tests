import outlines { BadFragment, BadSpan, Span, arrange }
import ./samples { span, words }

fn lefts(lines: [Str], spans: [Span]) -> List<Int> {
  arrange(words(lines), spans).fragments.map(fragment => fragment.x)
}

test "padding that fits in a space moves nothing" {
  expect lefts(["a b c"], [span(0, 1, 4), span(1, 2, 6)]) == [0, 20, 40]
}

test "a space widens by just what's missing, and the rest of its line moves along" {
  expect lefts(["a b c", "d e"], [span(0, 1, 7), span(1, 2, 6)]) == [0, 23, 43, 0, 20]
}

test "nested paddings add up, apart from those around both neighbors" {
  inner = span(1, 2, 8, [span(1, 2, 5)])
  expect lefts(["a b c d"], [span(0, 3, 20, [inner])]) == [0, 23, 46, 76]
}

test "an outline hangs into the margin, so a line keeps its indentation" {
  expect lefts(["a", "  b"], [span(0, 2, 9, [span(1, 2, 9)])]) == [0, 20]
}

fn tops(lines: [Str], spans: [Span]) -> List<Int> {
  arrange(words(lines), spans).fragments.map(fragment => fragment.y)
}

test "lines part for the outlines between them, and later lines move along" {
  expect tops(["a", "b c", "d"], [span(0, 1, 3), span(1, 2, 4)]) == [0, 17, 17, 31]
}

test "a span's own lines need no room between them" {
  expect tops(["a b", "c d", "e"], [span(0, 5, 50)]) == [0, 0, 12, 12, 24]
}

test "outlines that pass each other need no room" {
  expect tops(["a", "  b"], [span(0, 1, 5), span(1, 2, 5)]) == [0, 12]
  expect tops(["a", "  b"], [span(0, 1, 5), span(1, 2, 6)]) == [0, 21]
}

test "an outline that reaches past a short line still moves the next one" {
  expect tops(["      a", "b", "      c"], [span(0, 1, 10), span(2, 3, 10)]) == [0, 12, 30]
}

test "an outline may reach into a space, unless that would cut another span in two" {
  lines: List<Str> = ["a     b", "   c"]
  expect tops(lines, [span(2, 3, 5)]) == [0, 0, 12]
  expect tops(lines, [span(0, 3, 1, [span(2, 3, 5)])]) == [0, 0, 12]
  expect tops(lines, [span(0, 2, 1), span(2, 3, 5)]) == [0, 0, 16]
}

test "bad input is refused" {
  expect arrange(words(["a b"]).reversed(), []) fails BadFragment { index: 1, .. }
  expect arrange([], [span(0, 1, 0)]) fails BadSpan { index: 0, .. }
}

expect arrange([], []).fragments.is_empty()
