import system { FakeLog, FakeStdout }

test "a corner's curve takes no more than half of a short side" {
  corners = [(0, 0), (20, 0), (20, 5), (0, 5)].map(((x, y)) => Point { x, y })
  expect rounded_path(Polygon { corners })
    == "M0,2.5 Q0,0 6,0 L14,0 Q20,0 20,2.5 L20,2.5 Q20,5 14,5 L6,5 Q0,5 0,2.5 Z"
}

test "each pair of brackets is one span, with a margin" {
  inner = Span { start: 1, end: 2, padding, margin }
  expect parse("[a [b]]").spans == [Span { start: 0, end: 2, padding, margin, children: [inner] }]
}

test "the picture has every word, and a path for each piece of each outline" {
  var stdout = FakeStdout.new()
  code = with Console = edit stdout, Log = FakeLog.new() { main() }
  svg = stdout.out.utf8_lossy()
  expect code == 0 and svg.count("<text ") == parse(sample).words.size

  // Four spans wrap with neither part above the other. They start at "the keeper", "a small boat",
  // "the rocks" and "area(a)".
  expect svg.count("<path ") == sample.count("[") + 4
}
