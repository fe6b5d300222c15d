// The text as the caller measured it, before any room is made.
import ./geometry { Rect }
import ./overflow

// Measurements are held to 32 bits, so that adding them up along a text can't overflow an Int.
// overflow.stet works out the bounds that follow from this limit and the others.
pub const max_measure = 0x7fff_ffff

// An aligned fragment that's given to the left of the one it names is pulled right, and pulls add
// up from line to line. Their total is held to this, so that no position can overflow an Int. It
// takes more than 268 million aligned lines to reach it.
const max_pull = 1 << 60

// A piece of text that's never split, such as a word or a token. x and y are its top left corner.
// Line numbers only have to increase, so a blank line needs no fragment.
pub data Fragment {
  line: Int,
  x: Int,
  y: Int,
  width: Int,
  height: Int,
  // The index of a fragment on an earlier line, to start this line under. Only the first fragment
  // of a line can have one.
  aligned_with: Int? = none,
}

pub type FragmentProblem =
  | out_of_range
  | line_out_of_order
  | overlaps_previous
  | overlaps_line_above
  | bad_alignment

pub data BadFragment { index: Int, problem: FragmentProblem }

pub BadFragment is Shown {
  fn text(self) -> Text {
    reason = match @problem {
      :out_of_range => "has a negative size, or a measurement beyond {max_measure}"
      :line_out_of_order => "has a lower line number than the one before it"
      :overlaps_previous => "starts to the left of where the one before it ends"
      :overlaps_line_above => "starts above the bottom of an earlier line"
      :bad_alignment => "has an alignment, but isn't first on its line, "
        + "doesn't name a fragment on an earlier line, or moves too far in total"
    }

    "fragment {@index} {reason}"
  }
}

pub inline fn Fragment.box(self) -> Rect {
  Rect { left: @x, top: @y, right: far_side(@x, @width), bottom: far_side(@y, @height) }
}

// Only a caller's own fragment or layout can panic here, since arrange refuses one this large.
inline fn far_side(position: Int, size: Int) -> Int {
  position.checked_add(size) else panic("a fragment's far side doesn't fit an Int")
}

// Whether a fragment has the unit square whose top left corner is at x and y.
pub spec fn Fragment.has(self, x: Int, y: Int) -> Bool {
  @x <= x < @x + @width and @y <= y < @y + @height
}

fn Fragment.is_in_range(self) -> Bool {
  -max_measure <= @x <= max_measure
    and -max_measure <= @y <= max_measure
    and 0 <= @width <= max_measure
    and 0 <= @height <= max_measure
}

// Whether each fragment is to the right of the one before it on its line, and is below all of every
// earlier line.
pub spec fn is_in_order(fragments: [Fragment]) -> Bool {
  (every i in 1..fragments.size {
    fragments[i - 1].line < fragments[i].line
      or fragments[i - 1].line == fragments[i].line
        and fragments[i - 1].x + fragments[i - 1].width <= fragments[i].x
  }) and are_lines_stacked(fragments)
}

pub spec fn are_lines_stacked(fragments: [Fragment]) -> Bool {
  every j in 0..fragments.size {
    every i in 0..j {
      fragments[i].line == fragments[j].line
        or fragments[i].line < fragments[j].line
          and fragments[i].y + fragments[i].height <= fragments[j].y
    }
  }
}

// What stays true of the text as room is made in it.
pub spec fn is_well_formed(fragments: [Fragment]) -> Bool {
  opaque
  is_in_order(fragments) and every f in fragments { f.fits_position_bound() }
}

// Whether a fragment is no further out than making room can take it.
pub spec fn Fragment.fits_position_bound(self) -> Bool {
  -overflow.measure_limit < @x <= overflow.position_bound
    and -overflow.measure_limit < @y <= overflow.position_bound
    and overflow.is_size(@width)
    and overflow.is_size(@height)
}

pub spec fn are_in_range(fragments: [Fragment]) -> Bool {
  every f in fragments {
    f.x.abs() < overflow.measure_limit
      and f.y.abs() < overflow.measure_limit
      and overflow.is_size(f.width)
      and overflow.is_size(f.height)
  }
}

// Whether a fragment is aligned with none, or else starts a line, names one on an earlier line, and
// doesn't take the total pull past its limit.
pub spec fn has_good_alignment(fragments: [Fragment], at: Int) -> Bool {
  0 <= at < fragments.size
    and if fragments[at].aligned_with is some(named) {
      0 <= named < at
        and fragments[named].line < fragments[at].line
        and fragments[at - 1].line != fragments[at].line
        and total_pull(fragments, at + 1) <= overflow.pull_limit
    }
}

// How far the first count fragments are to the left of those that they're aligned with, in all.
pub spec fn total_pull(fragments: [Fragment], count: Int) -> Int {
  decreases count
  claim result >= 0

  if not (0 < count <= fragments.size) { return 0 }
  last = fragments[count - 1]
  total_pull(fragments, count - 1)
    + if last.aligned_with is some(named) and 0 <= named < count {
      max(0, fragments[named].x - last.x)
    } else {
      0
    }
}

// Whether a fragment has the same x as the one that it's aligned with, if there is one.
pub spec fn is_lined_up(fragments: [Fragment], at: Int) -> Bool {
  0 <= at < fragments.size
    and if fragments[at].aligned_with is some(named) {
      0 <= named < at and fragments[at].x == fragments[named].x
    }
}

// Whether the first count fragments have no problem.
pub spec fn are_good(fragments: [Fragment], count: Int) -> Bool {
  0 <= count <= fragments.size
    and are_in_range(fragments[..count])
    and is_in_order(fragments[..count])
    and every at in 0..count { has_good_alignment(fragments, at) }
}

// Whether the text is good up to a fragment, and isn't with it.
pub spec fn is_first_bad(fragments: [Fragment], index: Int) -> Bool {
  0 <= index < fragments.size and are_good(fragments, index) and not are_good(fragments, index + 1)
}

pub spec fn has_problem(fragments: [Fragment], at: Int, problem: FragmentProblem) -> Bool {
  0 <= at < fragments.size and match problem {
    :out_of_range => not are_in_range(fragments[at..=at])
    :line_out_of_order => at > 0 and fragments[at].line < fragments[at - 1].line
    :overlaps_previous => at > 0
      and fragments[at].line == fragments[at - 1].line
      and fragments[at].x < fragments[at - 1].x + fragments[at - 1].width
    :overlaps_line_above => any above in fragments[..at] {
      above.line < fragments[at].line and fragments[at].y < above.y + above.height
    }
    :bad_alignment => not has_good_alignment(fragments, at)
  }
}

// Refuses text that isn't in reading order, or that overlaps itself. With no padding such text
// couldn't both stay where it is and have outlines that keep apart. An alignment has to
// follow that order too. Only a test passes a limit, since the real one takes too large a text to
// reach.
pub fn check_order(fragments: [Fragment], limit: Int = max_pull) fails BadFragment {
  proved require limit == overflow.pull_limit
  claim succeeds == are_good(fragments, fragments.size)
  claim if fails BadFragment { index, problem } {
    is_first_bad(fragments, index) and has_problem(fragments, index, problem)
  }

  var bottom = -max_measure, bottom_above = -max_measure, pull = 0
  for index, fragment in fragments {
    invariant are_good(fragments, index)
    invariant pull == total_pull(fragments, index) <= limit
    invariant every i in 0..index { fragments[i].y + fragments[i].height <= bottom }
    invariant every i in 0..index {
      fragments[i].line == fragments[index - 1].line
        or fragments[i].y + fragments[i].height <= bottom_above
    }

    invariant bottom == -max_measure
      or any i in 0..index { fragments[i].y + fragments[i].height == bottom }
    invariant bottom_above == -max_measure or any i in 0..index {
      fragments[i].line < fragments[index - 1].line
        and fragments[i].y + fragments[i].height == bottom_above
    }

    if not fragment.is_in_range() { fail BadFragment { index, problem: :out_of_range } }
    if index > 0 {
      previous = fragments[index - 1]
      if fragment.line < previous.line {
        fail BadFragment { index, problem: :line_out_of_order }
      } else if fragment.line > previous.line {
        bottom_above = bottom
      } else if fragment.x < previous.x + previous.width {
        fail BadFragment { index, problem: :overlaps_previous }
      }
    }

    if fragment.y < bottom_above { fail BadFragment { index, problem: :overlaps_line_above } }
    bottom = max(bottom, fragment.y + fragment.height)

    if fragment.aligned_with is some(named) {
      // If a fragment starts a line, all those before it are on earlier lines.
      if not (0 <= named < index and fragments[index - 1].line < fragment.line) {
        fail BadFragment { index, problem: :bad_alignment }
      }

      pull += max(0, fragments[named].x - fragment.x)
      if pull > limit { fail BadFragment { index, problem: :bad_alignment } }
    }
  }
}

// The space between two neighbors on a line, which an outline around both has to cross. It's as
// tall as the heights that they have in common. If there are none, it reaches from one to the
// other.
pub fn space_between(before: Fragment, after: Fragment) -> Rect {
  a = before.box()
  b = after.box()
  if max(a.top, b.top) < min(a.bottom, b.bottom) {
    Rect { left: a.right, top: max(a.top, b.top), right: b.left, bottom: min(a.bottom, b.bottom) }
  } else {
    Rect { left: a.right, top: min(a.top, b.top), right: b.left, bottom: max(a.bottom, b.bottom) }
  }
}

// The median height of the fragments that have some height, or 0 if none has.
pub fn typical_height(fragments: [Fragment]) -> Int {
  spec shown = fragments.count(f => f.height > 0)
  claim if shown == 0 { result == 0 } else { result > 0 }

  // No more than half of those are shorter, and fewer than half are taller.
  claim 2 * fragments.count(f => 0 < f.height < result) <= shown
  claim shown == 0 or 2 * fragments.count(f => f.height > result) < shown

  heights = fragments.map(fragment => fragment.height).filter(height => height > 0).sorted()
  if heights.is_empty() { return 0 }
  middle = heights.size / 2
  proof {
    median = heights[middle]
    prove median > 0 and heights.size == shown
    prove heights.count(height => height < median) == fragments.count(f => 0 < f.height < median)
    prove heights.count(height => height > median) == fragments.count(f => f.height > median)
    prove heights[middle..].count(height => height < median) == 0
    prove heights[..=middle].count(height => height > median) == 0
    count_join(heights[..=middle], heights[middle + 1..], height => height > median)
    prove heights.count(height => height > median) < heights.size - middle
  }

  heights[middle]
}
