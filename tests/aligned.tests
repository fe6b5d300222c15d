import outlines { BadFragment, Fragment, Rect, arrange }
import ./samples { drawn, placed, positions, spaced, span }

// Reads positions such as "0,0 20,0 / 20,20", in which a slash parts the lines. Each pair aligns
// the fragment at its first index with the one at its second.
fn text_at(places: Str, alignments: [(Int, Int)] = []) -> List<Fragment> {
  var fragments = List<Fragment>(), line = 0
  for word in places.words() {
    if word.split(',').filter_map(number => number.to_int()) is [x, y] {
      fragments.push(placed(line, x, y))
    } else {
      line += 1
    }
  }

  for (at, named) in alignments { fragments[at].aligned_with = named }
  fragments
}

const continued = "0,0 20,0 / 20,20 45,20"

test "a continuation line follows the fragment that it's aligned with" {
  spans = [span(1, 2, 3)]
  layout = arrange(text_at(continued, [(2, 1)]), spans)
  expect positions(layout) == "0,0 23,0 23,20 48,20"
  expect layout.bounds() == Rect { left: 0, top: -3, right: 68, bottom: 30 }
  expect positions(arrange(text_at(continued), spans)) == "0,0 23,0 20,20 45,20"
}

test "the text lines up, not the outlines" {
  fragments = text_at("0,0 20,0 / 20,12 40,12", [(2, 1)])
  layout = arrange(fragments, [spaced(1, 2, 2, 3), span(2, 3, 4)])
  expect positions(layout) == "0,0 25,0 25,19 49,19"
  expect drawn(layout) == ["23,-2 47,-2 47,12 23,12", "21,15 49,15 49,33 21,33"]
}

test "a line can be aligned with an aligned line, and several with one fragment" {
  fragments = text_at("0,0 20,0 / 20,20 40,20 / 40,40 / 0,60 / 20,80", [(2, 1), (4, 3), (6, 1)])
  expect positions(arrange(fragments, [span(1, 2, 3), span(3, 4, 2)]))
    == "0,0 23,0 23,20 45,20 45,40 0,60 23,80"
}

test "a line that's aligned out from under an outline needn't move down" {
  (places, spans) = ("0,0 20,0 / 20,10", [span(0, 1, 4)])
  expect positions(arrange(text_at(places, [(2, 1)]), spans)) == "0,0 24,0 24,10"
  expect positions(arrange(text_at(places), spans)) == "0,0 24,0 20,14"
}

test "a line that's aligned over the next one moves it down" {
  (places, spans) = ("0,0 20,0 / 20,20 / 42,30", [span(0, 1, 4), span(2, 3, 2)])
  expect positions(arrange(text_at(places, [(2, 1)]), spans)) == "0,0 24,0 24,20 42,32"
  expect positions(arrange(text_at(places), spans)) == "0,0 24,0 20,20 42,30"
}

test "a call's outline goes around its aligned arguments" {
  call = span(0, 3, 2, [spaced(1, 2, 2, 2), spaced(2, 3, 2, 2)])
  layout = arrange(text_at("0,0 20,0 / 20,12", [(2, 1)]), [call], min_step: 0)
  expect positions(layout) == "0,0 24,0 24,16"
  expect drawn(layout)[0] == "-2,-2 20,-2 20,-4 48,-4 48,30 20,30 20,12 -2,12"
}

test "a line that wasn't lined up moves left or right, and the fragment that it names doesn't" {
  x = each(-50, 0, 21, 23, 90)
  fragments = text_at("0,0 20,0 / {x},20 {x + 25},20", [(2, 1)])
  expect positions(arrange(fragments, [span(1, 2, 3)])) == "0,0 23,0 23,20 48,20"
}

test "with no padding, an aligned line stays where it is, but any padding lines it up" {
  fragments = text_at("0,0 20,0 / {each(0, 20, 90)},20 / 0,40", [(2, 1)])
  expect arrange(fragments, []).fragments == fragments
  expect arrange(fragments, [span(0, 4, 0, [span(3, 4, 0)])]).fragments == fragments
  expect positions(arrange(fragments, [span(0, 4, 0, [span(3, 4, 1)])])) == "0,0 20,0 20,20 0,40"
}

test "a fragment is aligned with none unless it's told, and still says so when it's returned" {
  layout = arrange(text_at(continued, [(2, 1)]), [span(1, 2, 3)])
  expect layout.fragments.map(f => f.aligned_with) == [none, none, some(1), none]
}

test "an alignment has to name a fragment on an earlier line" {
  named = each(-1, 2, 3, 4, Int.min_value(), Int.max_value())
  expect arrange(text_at(continued, [(2, named)]), [span(1, 2, each(3, 0))]) fails BadFragment {
    index: 2,
    problem: :bad_alignment,
  }
}

test "only the first fragment of a later line can be aligned" {
  spans = [span(1, 2, 3)]
  expect arrange(text_at(continued, [(3, each(1, 2))]), spans) fails BadFragment {
    index: 3,
    problem: :bad_alignment,
  }

  expect arrange(text_at(continued, [(0, each(0, 2))]), spans) fails BadFragment {
    index: 0,
    problem: :bad_alignment,
  }
}

test "the first bad fragment is named, whether or not its problem is the alignment" {
  overlapping = "0,0 20,0 / 20,20 39,20 / 0,40"
  expect arrange(text_at(overlapping, [(2, 2)]), [span(0, 9, 1)]) fails BadFragment {
    index: 2,
    problem: :bad_alignment,
  }

  expect arrange(text_at(overlapping, [each((3, 1), (4, 4))]), []) fails BadFragment {
    index: 3,
    problem: :overlaps_previous,
  }
}
