import outlines { Fragment, Outline, Rect, Span, arrange }
import ./model
import ./rules
import ./samples {
  aligned_samples, large_sample, polygons_of, random_sample, random_samples, span, words,
}

test "a span on one line gets a rectangle" {
  layout = arrange(words(["a bb c d"]), [span(1, 3, 2)])
  expect polygons_of(layout.outlines[0]) == ["18,-2 62,-2 62,12 18,12"]
}

test "a span that runs across lines steps in where it starts and ends" {
  layout = arrange(words(["aa bbb", "cccccc", "dd eee"]), [span(1, 4, 1)])
  expect polygons_of(layout.outlines[0]) == ["-1,11 29,11 29,-1 61,-1 61,23 21,23 21,35 -1,35"]
}

test "the dent beside a short line is filled in" {
  layout = arrange(words(["aaaaaa", "  b", "cccccc"]), [span(0, 3, 0)])
  expect polygons_of(layout.outlines[0]) == ["0,0 60,0 60,34 0,34"]
}

test "lines that aren't above each other get a polygon each" {
  layout = arrange(words(["aaaa b", "c dddd"]), [span(1, 3, 1)])
  expect polygons_of(layout.outlines[0]) == ["-1,11 11,11 11,23 -1,23", "49,-1 61,-1 61,11 49,11"]
}

test "pieces that meet at a corner stay apart" {
  layout = arrange(words(["   aa", "bb"]), [span(0, 2, 0)])
  expect layout.outlines[0].polygons.size == 2
  stairs = [
    Fragment { line: 0, x: 20, y: 0, width: 20, height: 10 },
    Fragment { line: 1, x: 0, y: 10, width: 20, height: 10 },
  ]
  expect polygons_of(arrange(stairs, [span(0, 2, 0)]).outlines[0])
    == ["0,10 20,10 20,20 0,20", "20,0 40,0 40,10 20,10"]
}

test "a fragment with no width has an outline only if it's padded" {
  caret = Fragment { line: 0, x: 5, y: 0, width: 0, height: 10 }
  layout = arrange([caret], [span(0, 1, 2, [span(0, 1, 0)])])
  expect layout.outlines.map(polygons_of) == [["3,-2 7,-2 7,12 3,12"], []]
}

test "simplifying doesn't grow an outline over a fragment with no height" {
  fragments = [
    Fragment { line: 0, x: 0, y: 1, width: 2, height: 0 },
    Fragment { line: 0, x: 2, y: 0, width: 7, height: 7 },
  ]

  expect polygons_of(arrange(fragments, [span(0, 2, 0)]).outlines[0]) == ["2,0 9,0 9,7 2,7"]
}

test "a parent doesn't step out around a child, unless it's asked to keep every step" {
  spans = [span(0, 3, 1, [span(1, 2, 2)])]
  expect polygons_of(arrange(words(["a b c"]), spans).outlines[0]) == ["-1,-3 51,-3 51,13 -1,13"]
  expect polygons_of(arrange(words(["a b c"]), spans, min_step: 0).outlines[0])
    == ["-1,-1 17,-1 17,-3 33,-3 33,-1 51,-1 51,11 33,11 33,13 17,13 17,11 -1,11"]
}

test "a small step stays where a neighbor needs the room" {
  spans = [span(0, 1, 1), span(1, 4, 1, [span(3, 4, 2)])]
  expect polygons_of(arrange(words(["a", "b c d"]), spans).outlines[1])
    == ["-1,11 37,11 37,9 53,9 53,25 -1,25"]
}

test "outlines hold their own text and children, and keep clear of all else" (seed: u32) {
  min_step: Size? = each(none, some(0), some(2), some(1000))
  for sample in random_samples(seed) {
    rules.expect_rules(arrange(sample.fragments, sample.spans, min_step), sample.spans)
  }
}

test "the outlines in a larger text keep the rules too" {
  sample = large_sample(u32(each(0..24)))
  rules.expect_rules(arrange(sample.fragments, sample.spans), sample.spans)
}

test "the outlines around aligned lines keep the rules too" (seed: u32) {
  min_step: Size? = each(none, some(0))
  for sample in aligned_samples(seed) {
    rules.expect_rules(arrange(sample.fragments, sample.spans, min_step), sample.spans)
  }
}

// Returns the spans in the order of their outlines.
fn all_of(spans: [Span]) -> List<Span> {
  var all = List<Span>()
  for each_span in spans {
    all.push(each_span)
    all.extend(all_of(each_span.children))
  }

  all
}

// Returns a strip for each column of some boxes, from the highest of them there to the lowest.
fn strips_around(boxes: [Rect]) -> List<Rect> {
  var by_column = Map<Int, Rect>()
  for box in boxes.filter(each_box => each_box.top < each_box.bottom) {
    for x in box.left..box.right {
      edit strip = by_column.get_or_insert(x, Rect { ..box, left: x, right: x + 1 })
      strip.top = min(strip.top, box.top)
      strip.bottom = max(strip.bottom, box.bottom)
    }
  }

  by_column.values().sorted_by(strip => strip.left)
}

test "an outline that keeps every step is no larger than its span needs" (seed: u32) {
  for sample in random_samples(seed) {
    layout = arrange(sample.fragments, sample.spans, min_step: 0)
    for at, each_span in all_of(sample.spans) {
      expect rules.strips(layout.outlines[at])
        == strips_around(model.needs(each_span, layout.fragments))
    }
  }
}

test "an outline with hundreds of steps is no larger than its span needs either" {
  seed = u32(each(0..12))
  sample = random_sample(seed, most_lines: 5, most_per_line: 300, most_depth: 0)
  count = sample.fragments.size

  // The child leaves the fragments with no area for its parent to pad.
  spans = [span(0, count, 2, [span(count / 8, count, 0)])]
  layout = arrange(sample.fragments, spans, min_step: 0)
  for at, each_span in all_of(spans) {
    expect rules.strips(layout.outlines[at])
      == strips_around(model.needs(each_span, layout.fragments))
  }
}

test "an outline that keeps every step is its margin from fragments with no area too" (seed: u32) {
  for sample in random_samples(seed) {
    layout = arrange(sample.fragments, sample.spans, min_step: 0)
    for at, each_span in all_of(sample.spans) {
      others = layout.fragments[..each_span.start] + layout.fragments[each_span.end..]
      for strip in rules.strips(layout.outlines[at]) {
        clear = model.padded(strip, each_span.margin)
        expect not others.any(fragment => rules.overlap(clear, model.box_of(fragment)))
      }
    }
  }
}

fn corner_count(outline: Outline) -> Int { outline.polygons.sum(polygon => polygon.corners.size) }

test "simplifying moves no text, and only makes an outline larger, with no more corners" (
  seed: u32,
) {
  sample = random_sample(seed)
  tight = arrange(sample.fragments, sample.spans, min_step: 0)
  simple = arrange(sample.fragments, sample.spans)
  expect simple.fragments == tight.fragments and simple.bounds() == tight.bounds()
  for at, outline in simple.outlines {
    inside = rules.strips(outline)
    expect rules.strips(tight.outlines[at]).all(strip => rules.covers(inside, strip))
    expect corner_count(outline) <= corner_count(tight.outlines[at])
  }
}

test "the bounds take in the text and the outlines that hang out of it" {
  layout = arrange(words(["a bb", "c"]), [span(0, 1, 3)])
  expect layout.bounds() == Rect { left: -3, top: -3, right: 40, bottom: 23 }
  expect arrange([], []).bounds() is none
}

test "the bounds take in the text under an indented first line" {
  expect arrange(words(["  a", "bbbb"]), []).bounds()
    == Rect { left: 0, top: 0, right: 40, bottom: 22 }
}
