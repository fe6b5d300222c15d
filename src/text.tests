fn word(line: Int, x: Int, y: Int) -> Fragment { Fragment { line, x, y, width: 10, height: 10 } }

test "fragments and lines may touch, and line numbers may skip" {
  check_order([])
  check_order([word(-3, -5, -5), word(-3, 5, -5), word(7, -20, 5)])
  check_order([Fragment { line: 0, x: 0, y: 0, width: 0, height: 0 }])
}

test "text that's out of reading order is refused" {
  expect check_order([word(1, 0, 0), word(0, 0, 10)]) fails BadFragment {
    index: 1,
    problem: :line_out_of_order,
  }

  expect check_order([word(0, 0, 0), word(0, 9, 0)]) fails BadFragment {
    index: 1,
    problem: :overlaps_previous,
  }
}

test "all of a line has to be below all of the line above" {
  expect check_order([
    word(0, 0, 5),
    word(0, 10, 0),
    word(1, 0, 15),
    word(1, 50, 14),
  ]) fails BadFragment { index: 3, problem: :overlaps_line_above }
}

test "a measurement that's out of range is refused" {
  good = word(0, 0, 0)
  far = each(max_measure + 1, -max_measure - 1, Int.max_value(), Int.min_value())
  size = each(-1, max_measure + 1)
  for bad in [
    Fragment { ..good, x: far },
    Fragment { ..good, y: far },
    Fragment { ..good, width: size },
    Fragment { ..good, height: size },
  ] {
    expect check_order([bad]) fails BadFragment { index: 0, problem: :out_of_range }
  }
}

test "the alignment that takes the total pull past its limit is refused" {
  // The aligned lines have to go 7 to the right, 30 to the left, nowhere, and 5 to the right.
  fragments = List.filled_by(5, line => Fragment {
    ..word(line, [0, -7, 30, 0, -5][line], 10 * line),
    aligned_with: if line > 0 { some(0) } else { none },
  })

  check_order(fragments, limit: 12)
  expect check_order(fragments, limit: each(7, 11)) fails BadFragment {
    index: 4,
    problem: :bad_alignment,
  }

  expect check_order(fragments, limit: 6) fails BadFragment { index: 1, problem: :bad_alignment }
}

expect "{BadFragment { index: 4, problem: :overlaps_line_above }}"
  == "fragment 4 starts above the bottom of an earlier line"

expect "{BadFragment { index: 2, problem: :bad_alignment }}".starts_with(
  "fragment 2 has an alignment, but "
)
