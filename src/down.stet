// Makes room between lines.
//
// Two pieces of text need room between them for the outlines that are around one and not the other,
// and for their margins. Wherever they're closer than that from side to side, the later one has to
// be that far below the earlier one. So in any column, outlines are stacked in reading order, which
// is what lets each be described by just its top and bottom edges.
import ./geometry { Rect }
import ./groups { Group, pair_to_join }
import ./listing { Entry }
import ./overflow { is_thickness }
import ./room { area_of, first_of, is_piece, last_of }
import ./text { Fragment, space_between }
import ./tree { Level, Run, Tree, runs_join }

part proofs/down, proofs/row_groups

// A fragment, or the space between two of them. A space is at the level of the spans around both of
// its neighbors.
type Cell {
  box: Rect,
  is_space: Bool,
  level: Level,
  since_start: Run,  // From the start of the line to here.
  until_end: Run,    // From here to the end of the line.
}

// A line, at the height where the caller put it.
type Row {
  cells: List<Cell>,
  entry: Run,  // From the end of the line above to the start of this one.
  whole: Run,
  most_thickness: Int,
  top: Int,
  bottom: Int,
  start: ProofOnly<Int>,  // It has the fragments from start up to end.
  end: ProofOnly<Int>,
}

type PlacedRow {
  row: Row,
  shift: Int,
  reach: Int,  // The lowest that this line or an earlier one goes, with its thickness.
}

// A row and some of those just above it, which a later row can pass over all at once.
type RowGroup = Group<Extent>

type Extent {
  run: Run,    // From the end of the row before the first, if there is one.
  reach: Int,  // The lowest that any of the rows goes, with its thickness.
}

// Moves each line down until its outlines clear those above it. The lines below move along, so no
// two get closer together.
pub fn spread(fragments: [Fragment], tree: Tree) -> List<Fragment> {
  proved require tree.has_levels(fragments.size) and text.is_well_formed(fragments)
  proved require every f in fragments { f.y < overflow.measure_limit }
  claim every f in result { f.fits_position_bound() }
  claim result.size == fragments.size
  claim every i in 0..result.size { is_spread(fragments, result, i) }
  claim room.has_room_between_lines(tree.list, result)
  claim room.has_least_room_between_lines(tree.list, fragments, result)

  spec source = Source { list: tree.list, fragments }
  var moved = List<Fragment>(), placed = List<PlacedRow>(), groups = List<RowGroup>()
  while moved.size < fragments.size {
    decreases fragments.size - moved.size

    // Each row so far clears those above it, and has its group.
    invariant are_placed(source, placed)
      and moved.size == end_of(placed) <= fragments.size
      and are_grouped(source, placed, groups)

    // Each fragment so far has moved by its row's shift.
    invariant every i in 0..moved.size { is_shifted(fragments, placed, moved, i) }

    start = moved.size
    end = end_of_line(fragments, start)
    row = row_of(fragments, tree, start, end)
    shift = shift_below(placed, groups, row, proof_only(source))
    for fragment in fragments[start..end] {
      moved.push(Fragment { ..fragment, y: fragment.y + shift })
    }

    var reach = row.bottom + shift + row.most_thickness
    if placed.last() is some(last) { reach = max(reach, last.reach) }
    placed.push(PlacedRow { row, shift, reach })
    groups.push(last_group(placed, groups, proof_only(source)))
  }

  proof placed_rows_have_room(source, placed, moved)
  moved
}

// Whether a fragment has only moved down, by as much as the rest of its line, and by no less than
// the line above. The first line stays where it is.
pub spec fn is_spread(given: [Fragment], moved: [Fragment], i: Int) -> Bool {
  0 <= i < given.size
    and i < moved.size
    and moved[i] == Fragment { ..given[i], y: moved[i].y }
    and if i == 0 {
      moved[i].y == given[i].y
    } else if given[i - 1].line == given[i].line {
      moved[i].y - moved[i - 1].y == given[i].y - given[i - 1].y
    } else {
      moved[i].y - moved[i - 1].y >= given[i].y - given[i - 1].y
    }
}

fn end_of_line(fragments: [Fragment], start: Int) -> Int {
  require 0 <= start < fragments.size
  claim start < result <= fragments.size
  claim every i in start..result { fragments[i].line == fragments[start].line }
  claim result == fragments.size or fragments[result].line != fragments[start].line

  var end = start + 1
  while end < fragments.size and fragments[end].line == fragments[start].line { end += 1 }
  end
}

fn Cell.new(box: Rect, is_space: Bool, run: Run) -> Cell {
  Cell { box, is_space, level: run.level, since_start: run, until_end: run }
}

fn row_of(fragments: [Fragment], tree: Tree, start: Int, end: Int) -> Row {
  spec source = Source { list: tree.list, fragments }
  require 0 <= start < end <= fragments.size
  proved require tree.has_levels(fragments.size)
    and text.is_well_formed(fragments)
    and is_on_one_line(fragments, start, end)
  claim result.start == start and result.end == end and is_row(source, result)

  var cells = cells_of(fragments, tree, start, end)
  for at in 1..cells.size {
    invariant every i in 0..at {
      cells[i].since_start.is_from(tree.list, start, last_of(2 * start + i))
    }

    proof runs_join(
      tree.list,
      cells[at - 1].since_start,
      cells[at].since_start,
      start,
      first_of(2 * start + at),
      last_of(2 * start + at),
    )
    cells[at].since_start = cells[at - 1].since_start.then(cells[at].since_start)
  }

  for at in reverse 1..cells.size {
    invariant every i in at - 1..cells.size {
      cells[i].until_end.is_from(tree.list, first_of(2 * start + i), end - 1)
    }

    proof runs_join(
      tree.list,
      cells[at - 1].until_end,
      cells[at].until_end,
      first_of(2 * start + at - 1),
      first_of(2 * start + at),
      end - 1,
    )
    cells[at - 1].until_end = cells[at - 1].until_end.then(cells[at].until_end)
  }

  prove every i in 0..cells.size { cells[i].fits_box_bound() }

  var top = cells[0].box.top, bottom = cells[0].box.bottom, most_thickness = 0
  for at, cell in cells {
    invariant every i in 0..at { is_within(cells[i], top, bottom, most_thickness) }

    top = min(top, cell.box.top)
    bottom = max(bottom, cell.box.bottom)
    most_thickness = max(most_thickness, cell.level.thickness)
  }

  whole = cells[0].until_end
  Row {
    cells,
    entry: tree.gaps[start],
    whole,
    most_thickness,
    top,
    bottom,
    start: proof_only(start),
    end: proof_only(end),
  }
}

fn cells_of(fragments: [Fragment], tree: Tree, start: Int, end: Int) -> List<Cell> {
  spec source = Source { list: tree.list, fragments }
  require 0 <= start < end <= fragments.size
  proved require tree.has_levels(fragments.size)
    and text.is_well_formed(fragments)
    and is_on_one_line(fragments, start, end)
  claim result.size == 2 * (end - start) - 1
  claim every i in 0..result.size {
    is_cell_of(source, result[i], 2 * start + i)
      and result[i].since_start == result[i].until_end
      and result[i].until_end.is_from(tree.list, first_of(2 * start + i), last_of(2 * start + i))
  }

  var cells = List<Cell>()
  for at in start..end {
    invariant cells.size == max(0, 2 * (at - start) - 1)

    if at > start {
      proof listing.thickness_is_limited(tree.list, at - 1, at)
      cells.push(
        Cell(space_between(fragments[at - 1], fragments[at]), is_space: true, run: tree.gaps[at])
      )
    }

    cells.push(Cell(fragments[at].box(), is_space: false, run: Run { level: tree.around[at] }))
  }

  cells
}

// Returns the group that ends with the last row, given those of all the rows before it.
fn last_group(placed: [PlacedRow], groups: [RowGroup], source: ProofOnly<Source>) -> RowGroup {
  require placed.size == groups.size + 1
  proved require source.is_good()
    and are_placed(source, placed)
    and are_groups(source, placed, groups)
  claim is_group(source, placed, result, groups.size)

  last = placed[groups.size]
  proof row_is_group(source, placed, groups.size)
  run = if groups.is_empty() { last.row.whole } else { last.row.entry.then(last.row.whole) }
  reach = last.row.bottom + last.shift + last.row.most_thickness
  alone: RowGroup = Group { size: 1, summary: Extent { run, reach } }
  (first, second) = pair_to_join(groups) else return alone

  proof groups_join(source, placed, second, alone, groups.size)
  proof groups_join(source, placed, first, joined(second, alone), groups.size)
  joined(first, joined(second, alone))
}

inline fn joined(above: RowGroup, below: RowGroup) -> RowGroup {
  (upper, lower) = (above.summary, below.summary)
  Group {
    size: above.size + below.size,
    summary: Extent { run: upper.run.then(lower.run), reach: max(upper.reach, lower.reach) },
  }
}

// Returns how far a row has to move down. An outline can reach past a short line, so this looks at
// every row above that's near enough to matter. Going upward, it first tries to pass over all the
// rows that are left, then over a group of them, and only then looks at one row.
fn shift_below(
  placed: [PlacedRow],
  groups: [RowGroup],
  row: Row,
  source: ProofOnly<Source>,
) -> Int {
  proved require source.is_good()
    and are_placed(source, placed)
    and is_row(source, row)
    and row.start == end_of(placed)
    and are_grouped(source, placed, groups)
  claim is_least_shift(source, placed, row, result)
  claim 0 <= result <= shift_limit(source, row) <= overflow.shift_bound

  var shift = placed.last()?.shift else 0
  var between = row.entry, left = placed.size
  spec least = shift
  proof shift_limit_fits_bound(source, row)
  proof if not placed.is_empty() { shift_is_limited(source, placed, placed.size - 1, row) }
  while left > 0 {
    decreases left
    invariant left == 0 or between.is_from(source.list, placed[left - 1].row.end - 1, row.start)
    invariant least <= shift <= shift_limit(source, row)
      and every i in left..placed.size { clears(source, placed[i], row, shift) }
    invariant shift == least or any i in 0..placed.size { rests_on(source, placed[i], row, shift) }

    at = left - 1
    (upper, group) = (placed[at], groups[at].summary)
    proof shift_is_limited(source, placed, at, row)
    proof rows_are_in_order(source, placed, at, placed.size - 1)
    if clears_all_rows(upper, row, shift) {
      proof all_rows_are_cleared(source, placed, at, row, shift)
      break
    }

    proof group_is_above(source, placed, groups[at], at, row, between)
    if clears_group(group, row, between, shift) {
      proof group_is_cleared(source, placed, groups[at], at, row, between, shift)
      between = group.run.then(between)
      left -= groups[at].size
    } else {
      proof levels_across_rows(source, upper.row, row, between)
      shift = shift_to_clear(upper, row, between, shift, source)
      between = upper.row.entry.then(upper.row.whole).then(between)
      left = at
    }
  }

  shift
}

// Whether a row is clear of an upper one and of all those above that. This is the cheapest test,
// and ends the search within a row or two in ordinary text. But it counts the outlines that two
// rows share as if they lay between them, and one row that reaches far down spoils it for all the
// others.
fn clears_all_rows(upper: PlacedRow, row: Row, shift: Int) -> Bool {
  proved require overflow.fits_row_bound(upper.reach) and row.fits_bounds(shift)

  upper.reach + row.most_thickness <= row.top + shift
}

// Whether a row is clear of a group of rows. This looks at just those rows, and leaves out the
// outlines that they share with it. Without it, each line of a fold under an outlined word, or of a
// span with a wide margin, would visit all the lines before it.
fn clears_group(group: Extent, row: Row, between: Run, shift: Int) -> Bool {
  proved require overflow.fits_row_bound(group.reach) and row.fits_bounds(shift)
  proved require is_thickness(group.run.level.thickness)
    and is_thickness(between.level.thickness)
    and is_thickness(row.whole.level.thickness)

  group.reach + row.most_thickness + most_extra(group.run, between, row.whole) <= row.top + shift
}

// Returns a row's shift, raised as far as it takes to clear one upper row.
fn shift_to_clear(
  upper: PlacedRow,
  row: Row,
  between: Run,
  shift: Int,
  source: ProofOnly<Source>,
) -> Int {
  spec needed = upper.shift + row_lack(source, upper.row, row)
  proved require are_rows(source, upper.row, row)
    and between.is_from(source.list, upper.row.end - 1, row.start)
  proved require 0 <= upper.shift <= shift and max(shift, needed) <= overflow.shift_bound
  claim result == max(shift, needed)

  proof levels_are_limited(source, upper.row, row)
  most_room =
    upper.row.most_thickness + row.most_thickness + most_extra(upper.row.whole, between, row.whole)
  proof runs_limit_room(
    source,
    upper.row,
    row,
    upper.row.whole,
    between,
    upper.row.start,
    upper.row.end - 1,
    most_room,
  )

  // A group isn't clear if any one of its rows is in the way, so this row may still be. Testing
  // that saves comparing the cells, which takes time for each word of a long line.
  if upper.row.bottom + upper.shift + most_room <= row.top + shift {
    proof row_lack_is_limited(source, upper.row, row, most_room)
    return shift
  }

  proof rows_can_be_swept(source, upper.row, row, between, most_room)
  most = lack_between(upper.row.cells, row.cells, between, most_room)
  proof most_lack_is_row_lack(source, upper.row, row, between, most)
  max(shift, upper.shift + most)
}

// Returns the most room that a cell of one run and a cell of a later one can need, beyond their own
// thicknesses. It has to be close, or the cells of every row near a wide margin would be compared.
fn most_extra(upper: Run, between: Run, lower: Run) -> Int {
  proved require is_thickness(upper.level.thickness)
    and is_thickness(between.level.thickness)
    and is_thickness(lower.level.thickness)
  claim result == extra_limit(upper, between, lower)
    and -overflow.room_bound < result < overflow.extra_bound

  // If both runs are inside spans of their own, the same two siblings part every pair of cells.
  if between.level.depth < min(upper.level.depth, lower.level.depth) { return between.room(0, 0) }
  both = upper.then(between).then(lower)
  both.most_inset - 2 * both.level.thickness
}

// Returns how much further apart two rows have to be. between is the run from the end of one to
// the start of the other, and no two of their cells need more than most_room.
fn lack_between(upper: [Cell], lower: [Cell], between: Run, most_room: Int) -> Int {
  proved require can_be_swept(upper, lower, between, most_room)
  claim is_most_lack(upper, lower, between, result)

  // A long row can be near thousands of short ones, so this passes over both of its ends.
  var most = 0, first = count_before(upper, lower[0], most_room)
  for done in count_before(lower, upper[0], most_room)..lower.size {
    invariant is_most_lack(upper, lower[..done], between, most)
    invariant every i in 0..first {
      done == lower.size or upper[i].box.right + most_room <= lower[done].box.left
    }

    if first == upper.size { break }
    below = lower[done]
    while first < upper.size and upper[first].box.right + most_room <= below.box.left { first += 1 }

    spec most_before = most
    for at in first..upper.size {
      invariant most >= most_before
        and every i in 0..at { cell_lack(upper[i], below, between) <= most }
      invariant most == most_before
        or any i in 0..upper.size { cell_lack(upper[i], below, between) == most }

      if below.box.right + most_room <= upper[at].box.left { break }
      most = max(most, lack(upper[at], below, between))
    }
  }

  most
}

// Returns how many of a row's cells are some distance or more to the left of another cell.
fn count_before(cells: [Cell], other: Cell, distance: Int) -> Int {
  proved require run_rightward(cells)
    and other.fits_box_bound()
    and overflow.fits_room_bound(distance)
  claim 0 <= result <= cells.size
  claim every i in 0..result { cells[i].box.right + distance <= other.box.left }

  cells.partition_point(cell => cell.box.right + distance <= other.box.left)
}

// Returns how much further down the lower of two cells has to be, or 0 if they're clear.
fn lack(above: Cell, below: Cell, between: Run) -> Int {
  proved require above.fits_box_bound()
    and below.fits_box_bound()
    and is_thickness(between.level.thickness)
  claim result == cell_lack(above, below, between)

  run = above.until_end.then(between).then(below.since_start)

  // A space is in the way only of what's outside its span.
  if above.is_space and run.level.depth == above.level.depth { return 0 }
  if below.is_space and run.level.depth == below.level.depth { return 0 }

  needed = run.room(above.level.thickness, below.level.thickness)
  if above.box.right + needed <= below.box.left or below.box.right + needed <= above.box.left {
    return 0
  }

  max(0, above.box.bottom + needed - below.box.top)
}
