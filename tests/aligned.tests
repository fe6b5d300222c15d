import outlines { BadFragment, Fragment, arrange }
import ./samples { placed, span }

// Reads positions such as "0,0 20,0 / 20,20", in which a slash parts the lines. Each pair aligns
// the fragment at its first index with the one at its second.
fn text_at(places: Str, alignments: [(Int, Int)] = []) -> List<Fragment> {
  var fragments = List<Fragment>(), line = 0
  for word in places.words() {
    if word.split(',').filter_map(number => number.to_int()) is [x, y] {
      fragments.push(placed(line, x, y))
    } else {
      line += 1
    }
  }

  for (at, named) in alignments { fragments[at].aligned_with = named }
  fragments
}

const continued = "0,0 20,0 / 20,20 45,20"

test "a fragment is aligned with none unless it's told, and still says so when it's returned" {
  layout = arrange(text_at(continued, [(2, 1)]), [span(1, 2, 3)])
  expect layout.fragments.map(f => f.aligned_with) == [none, none, some(1), none]
}

test "an alignment has to name a fragment on an earlier line" {
  named = each(-1, 2, 3, 4, Int.min_value(), Int.max_value())
  expect arrange(text_at(continued, [(2, named)]), [span(1, 2, each(3, 0))]) fails BadFragment {
    index: 2,
    problem: :bad_alignment,
  }
}

test "only the first fragment of a later line can be aligned" {
  spans = [span(1, 2, 3)]
  expect arrange(text_at(continued, [(3, each(1, 2))]), spans) fails BadFragment {
    index: 3,
    problem: :bad_alignment,
  }

  expect arrange(text_at(continued, [(0, each(0, 2))]), spans) fails BadFragment {
    index: 0,
    problem: :bad_alignment,
  }
}

test "the first bad fragment is named, whether or not its problem is the alignment" {
  overlapping = "0,0 20,0 / 20,20 39,20 / 0,40"
  expect arrange(text_at(overlapping, [(2, 2)]), [span(0, 9, 1)]) fails BadFragment {
    index: 2,
    problem: :bad_alignment,
  }

  expect arrange(text_at(overlapping, [each((3, 1), (4, 4))]), []) fails BadFragment {
    index: 3,
    problem: :overlaps_previous,
  }
}
