// The bounds that keep every number inside an Int. Each is followed by a claim that says how it
// comes from those before it. None of this runs.
import ./geometry { Rect }

// The limits that README.md gives a caller. text.stet and tree.stet check constants of their own,
// and mustn't use these, so that a slip in either place fails a proof.
pub const measure_limit = 1 << 31    // Each position, size, padding and margin is less than this.
pub const allowance_limit = 1 << 58  // The total of all the paddings and margins.
pub const pull_limit = 1 << 60       // The total by which aligned lines start too far left.

// How far spans can push a fragment along its line. Each pushes where it begins and where it ends.
pub const push_bound = 1 << 59

claim 2 * allowance_limit <= push_bound

// How far a line can move down. A span can push from the line where it begins or ends, and again
// from the line next to that.
pub const shift_bound = 1 << 60

claim 2 * push_bound <= shift_bound

// The room that two pieces of text need beyond their thicknesses. It's a margin, kept in a u32.
pub const extra_bound = 1 << 33

claim u32.max_value() < extra_bound

// All the room that two pieces of text need.
pub const room_bound = 1 << 60

claim 2 * allowance_limit + extra_bound <= room_bound

// A fragment's x or y, once room has been made.
pub const position_bound = 1 << 61

claim measure_limit + push_bound + pull_limit <= position_bound
claim measure_limit + shift_bound <= position_bound

// Any side of a fragment, or of the space between two.
pub const box_bound = position_bound + measure_limit

// The bottom of a line that has moved down, with the outlines around it.
pub const row_bound = 1 << 62

claim box_bound + shift_bound + allowance_limit <= row_bound
claim row_bound + allowance_limit + room_bound <= Int.max_value()

// Any side of a span's shape, which is its text with all the outlines inside it.
pub const shape_bound = 5 << 59

claim box_bound + allowance_limit <= shape_bound

// Any step of an edge, which may be a shape's with one more padding or margin around it. The
// distance between any two fits an Int.
pub const step_bound = 3 << 60

claim shape_bound + measure_limit <= step_bound
claim 2 * step_bound <= Int.max_value()

// Whether a number could be a caller's width, height, padding or margin.
pub spec fn is_size(size: Int) -> Bool { 0 <= size < measure_limit }

// Whether a number could be the thickness of all the spans around some text.
pub spec fn is_thickness(thickness: Int) -> Bool { 0 <= thickness <= allowance_limit }

pub spec fn fits_shift_bound(shift: Int) -> Bool { 0 <= shift <= shift_bound }

pub spec fn fits_room_bound(room: Int) -> Bool { -room_bound <= room <= room_bound }

pub spec fn fits_box_bound(side: Int) -> Bool { -position_bound <= side <= box_bound }

// Whether a box could be a piece of text.
pub spec fn is_text_box(box: Rect) -> Bool {
  -position_bound <= box.left <= box.right <= box_bound
    and -position_bound <= box.top <= box.bottom <= box_bound
}

pub spec fn fits_row_bound(reach: Int) -> Bool { -position_bound <= reach <= row_bound }

// Whether a shape could reach this far in a column.
pub spec fn fits_shape_bound(x: Int, reach: Int) -> Bool {
  -shape_bound <= x <= shape_bound and reach <= shape_bound
}

pub spec fn fits_step_bound(position: Int) -> Bool { -step_bound <= position <= step_bound }
