part of down

// The text before its lines are moved, and the spans around it.
spec data Source { list: [Entry], fragments: [Fragment] }

spec fn Source.is_good(self) -> Bool {
  listing.is_tree(@list) and @list[0].end == @fragments.size and text.is_well_formed(@fragments)
}

// How much further down one piece has to move than another that's above it.
spec fn Source.lack(self, upper: Int, lower: Int) -> Int {
  opaque

  claim result >= 0

  if not room.is_in_the_way(@list, @fragments, upper, lower) { return 0 }
  max(0, -room.spare_height(@list, @fragments, upper, lower))
}

// Whether these fragments are on one line, and it has no more after them.
spec fn is_on_one_line(fragments: [Fragment], start: Int, end: Int) -> Bool {
  0 <= start < end <= fragments.size
    and (every i in start..end { fragments[i].line == fragments[start].line })
    and (end == fragments.size or fragments[end].line != fragments[start].line)
}

spec fn Cell.fits_box_bound(self) -> Bool {
  overflow.fits_box_bound(@box.left)
    and overflow.fits_box_bound(@box.top)
    and overflow.fits_box_bound(@box.right)
    and overflow.fits_box_bound(@box.bottom)
    and is_thickness(@level.thickness)
    and is_thickness(@since_start.level.thickness)
    and is_thickness(@until_end.level.thickness)
}

spec fn Row.fits_bounds(self, shift: Int) -> Bool {
  overflow.fits_box_bound(@top)
    and is_thickness(@most_thickness)
    and overflow.fits_shift_bound(shift)
}

spec fn is_cell_of(source: Source, cell: Cell, piece: Int) -> Bool {
  is_piece(source.fragments, piece)
    and area_of(source.fragments, piece).is_box(cell.box)
    and cell.fits_box_bound()
    and cell.is_space == (piece % 2 == 1)
    and cell.level.is_around(source.list, first_of(piece), last_of(piece))
}

spec fn is_within(cell: Cell, top: Int, bottom: Int, most_thickness: Int) -> Bool {
  top <= cell.box.top and cell.box.bottom <= bottom and cell.level.thickness <= most_thickness
}

spec fn is_cell_in(source: Source, row: Row, at: Int) -> Bool {
  0 <= at < row.cells.size
    and is_cell_of(source, row.cells[at], 2 * row.start + at)
    and row.cells[at].since_start.is_from(source.list, row.start, last_of(2 * row.start + at))
    and row.cells[at].until_end.is_from(source.list, first_of(2 * row.start + at), row.end - 1)
    and is_within(row.cells[at], row.top, row.bottom, row.most_thickness)
}

spec fn is_row(source: Source, row: Row) -> Bool {
  opaque

  claim if result {
    0 <= row.start < row.end <= source.fragments.size
      and row.cells.size == 2 * (row.end - row.start) - 1
      and (row.start == 0 or row.entry.is_from(source.list, row.start - 1, row.start))
      and row.whole.is_from(source.list, row.start, row.end - 1)
      and overflow.fits_box_bound(row.top)
      and overflow.fits_box_bound(row.bottom)
      and is_thickness(row.most_thickness)
  }

  is_on_one_line(source.fragments, row.start, row.end)
    and row.cells.size == 2 * (row.end - row.start) - 1
    and (row.start == 0 or row.entry.is_from(source.list, row.start - 1, row.start))
    and row.whole.is_from(source.list, row.start, row.end - 1)
    and overflow.fits_box_bound(row.top)
    and overflow.fits_box_bound(row.bottom)
    and is_thickness(row.most_thickness)
    and every at in 0..row.cells.size { is_cell_in(source, row, at) }
}

spec fn are_rows(source: Source, upper: Row, lower: Row) -> Bool {
  source.is_good() and is_row(source, upper) and is_row(source, lower) and upper.end <= lower.start
}

// What `lack` returns. lack_of_cells ties this to the rule that's stated on the spans.
spec fn cell_lack(above: Cell, below: Cell, between: Run) -> Int {
  opaque

  claim result >= 0

  run = above.until_end.then(between).then(below.since_start)
  depth = run.level.depth
  needed = run.needs(above.level.thickness, below.level.thickness)
  if above.is_space and depth == above.level.depth
      or below.is_space and depth == below.level.depth
      or above.box.right + needed <= below.box.left
      or below.box.right + needed <= above.box.left {
    return 0
  }

  max(0, above.box.bottom + needed - below.box.top)
}

// The levels that two cells keep are enough to tell which spans they share.
proof fn lack_of_cells(source: Source, upper: Row, lower: Row, between: Run, i: Int, j: Int) {
  require are_rows(source, upper, lower), between.is_from(source.list, upper.end - 1, lower.start)
  require 0 <= i < upper.cells.size, 0 <= j < lower.cells.size
  claim cell_lack(upper.cells[i], lower.cells[j], between)
    == source.lack(2 * upper.start + i, 2 * lower.start + j)

  above = 2 * upper.start + i
  below = 2 * lower.start + j

  prove is_cell_in(source, lower, j)
  room.fragments_are_in_order(source.fragments, upper.end, first_of(below))
  prove is_cell_in(source, upper, i)
  (until_end, since_start) = (upper.cells[i].until_end, lower.cells[j].since_start)
  runs_join(source.list, until_end, between, first_of(above), upper.end - 1, lower.start)
  runs_join(
    source.list,
    until_end.then(between),
    since_start,
    first_of(above),
    lower.start,
    last_of(below),
  )
}

// Whether no two pieces of these rows need more than this much room.
spec fn limits_room(source: Source, upper: Row, lower: Row, most_room: Int) -> Bool {
  opaque
  every above in 2 * upper.start..2 * upper.end - 1, below in 2 * lower.start..2 * lower.end - 1 {
    room.room_between(source.list, above, below) <= most_room
  }
}

proof fn piece_is_within(source: Source, row: Row, piece: Int) {
  require is_row(source, row), 2 * row.start <= piece < 2 * row.end - 1
  claim listing.thickness_around(source.list, first_of(piece), last_of(piece)) <= row.most_thickness
}

// An inset fits in the padding that two pieces share, so they need no more than their thicknesses.
proof fn thickness_limits_room(source: Source, upper: Row, lower: Row) {
  require are_rows(source, upper, lower)

  spec most_room = upper.most_thickness + lower.most_thickness
  claim limits_room(source, upper, lower, most_room)

  list = source.list
  prove every above in 2 * upper.start..2 * upper.end - 1, below in 2 * lower.start
      ..2 * lower.end - 1 {
    room.room_between(list, above, below) <= most_room
  } by {
    (i, j) = (first_of(above), last_of(below))
    listing.outermost_is_limited(list, i, j)
    listing.outermost_is_limited(list, j, i)
    prove list[listing.owner(list, i, j)].padding <= listing.thickness_around(list, i, j)
  }
}

// What `most_extra` returns.
spec fn extra_limit(upper: Run, between: Run, lower: Run) -> Int {
  if between.level.depth < min(upper.level.depth, lower.level.depth) { return between.needs(0, 0) }
  both = upper.then(between).then(lower)
  both.most_inset - 2 * both.level.thickness
}

// Any run that takes in the upper of two rows gives a limit for them.
proof fn runs_limit_room(
  source: Source,
  upper: Row,
  lower: Row,
  run: Run,
  between: Run,
  first: Int,
  last: Int,
  most_room: Int,
) {
  require are_rows(source, upper, lower),
    0 <= first <= upper.start,
    upper.end - 1 <= last < lower.start
  require run.is_from(source.list, first, last), between.is_from(source.list, last, lower.start)
  require most_room
    == upper.most_thickness + lower.most_thickness + extra_limit(run, between, lower.whole)
  claim limits_room(source, upper, lower, most_room)

  list = source.list
  both = run.then(between).then(lower.whole)
  runs_join(list, run, between, first, last, lower.start)
  runs_join(list, run.then(between), lower.whole, first, lower.start, lower.end - 1)
  prove every above in 2 * upper.start..2 * upper.end - 1, below in 2 * lower.start
      ..2 * lower.end - 1 {
    room.room_between(list, above, below) <= most_room
  } by {
    (i, j) = (first_of(above), last_of(below))
    piece_is_within(source, upper, above)
    if between.level.depth < min(run.level.depth, lower.whole.level.depth) {
      listing.longer_is_outer(list, first, i, last, last)
      listing.longer_is_outer(list, lower.start, lower.start, j, lower.end - 1)
      listing.outermost_of_halves(list, i, last, lower.start)
      listing.outermost_of_halves(list, i, lower.start, j)
    } else {
      listing.longer_is_outer(list, first, i, j, lower.end - 1)
      listing.inset_is_limited(list, first, i, j, lower.end - 1, both.most_inset)
      listing.outermost_is_around(list, i, j)
      listing.outermost_is_around(list, j, i)
    }
  }
}

proof fn lack_is_limited(source: Source, upper: Row, lower: Row, most_room: Int, i: Int, j: Int) {
  require are_rows(source, upper, lower), 0 <= i < upper.cells.size, 0 <= j < lower.cells.size
  require limits_room(source, upper, lower, most_room)

  spec found = source.lack(2 * upper.start + i, 2 * lower.start + j)
  claim found <= max(0, upper.bottom + most_room - lower.top)
  claim found == 0 or not are_apart(upper.cells[i], lower.cells[j], most_room)

  prove is_cell_in(source, upper, i)
  prove is_cell_in(source, lower, j)
}

proof fn levels_across_rows(source: Source, upper: Row, lower: Row, between: Run) {
  require are_rows(source, upper, lower), between.is_from(source.list, upper.end - 1, lower.start)

  spec list = source.list
  claim upper.start == 0
    or upper.entry.then(upper.whole).then(between).is_from(list, upper.start - 1, lower.start)

  if upper.start > 0 {
    runs_join(list, upper.entry, upper.whole, upper.start - 1, upper.start, upper.end - 1)
    runs_join(
      list,
      upper.entry.then(upper.whole),
      between,
      upper.start - 1,
      upper.end - 1,
      lower.start,
    )
  }
}

spec fn are_apart(a: Cell, b: Cell, distance: Int) -> Bool {
  a.box.right + distance <= b.box.left or b.box.right + distance <= a.box.left
}

spec fn run_rightward(cells: [Cell]) -> Bool {
  cells.size > 0
    and (every i in 0..cells.size { cells[i].fits_box_bound() })
    and every j in 0..cells.size {
      every i in 0..j { is_left_of(cells[i], cells[j]) }
    }
}

spec fn is_left_of(a: Cell, b: Cell) -> Bool {
  a.box.left <= b.box.left and a.box.right <= b.box.right
}

// Whether only the cells that are near each other have to be compared.
spec fn can_be_swept(upper: [Cell], lower: [Cell], between: Run, most_room: Int) -> Bool {
  is_thickness(between.level.thickness)
    and overflow.fits_room_bound(most_room)
    and run_rightward(upper)
    and run_rightward(lower)
    and every j in 0..lower.size {
      every i in 0..upper.size {
        cell_lack(upper[i], lower[j], between) == 0 or not are_apart(upper[i], lower[j], most_room)
      }
    }
}

proof fn cells_run_rightward(source: Source, row: Row) {
  require source.is_good(), is_row(source, row)
  claim run_rightward(row.cells)

  prove every j in 0..row.cells.size {
    every i in 0..j { is_left_of(row.cells[i], row.cells[j]) }
  } by {
    room.pieces_are_in_order(source.fragments, 2 * row.start + i, 2 * row.start + j)
  }
}

proof fn rows_can_be_swept(source: Source, upper: Row, lower: Row, between: Run, most_room: Int) {
  require are_rows(source, upper, lower), between.is_from(source.list, upper.end - 1, lower.start)
  require limits_room(source, upper, lower, most_room), overflow.fits_room_bound(most_room)
  claim can_be_swept(upper.cells, lower.cells, between, most_room)

  levels_are_limited(source, upper, lower)
  cells_run_rightward(source, upper)
  prove every j in 0..lower.cells.size {
    every i in 0..upper.cells.size {
      cell_lack(upper.cells[i], lower.cells[j], between) == 0
        or not are_apart(upper.cells[i], lower.cells[j], most_room)
    }
  } by {
    lack_of_cells(source, upper, lower, between, i, j)
    lack_is_limited(source, upper, lower, most_room, i, j)
  }
}

spec fn is_most_lack(upper: [Cell], lower: [Cell], between: Run, most: Int) -> Bool {
  most >= 0
    and (every j in 0..lower.size {
      every i in 0..upper.size { cell_lack(upper[i], lower[j], between) <= most }
    })
    and (most == 0 or any j in 0..lower.size {
      any i in 0..upper.size { cell_lack(upper[i], lower[j], between) == most }
    })
}

// The most that any piece of one row lacks from any piece of another below it.
spec fn row_lack(source: Source, upper: Row, lower: Row) -> Int {
  opaque

  claim result >= 0

  most_of_pairs(source, upper, lower, lower.cells.size)
}

spec fn piece_lack(source: Source, upper: Row, lower: Row, i: Int, j: Int) -> Int {
  source.lack(2 * upper.start + i, 2 * lower.start + j)
}

spec fn most_of_pairs(source: Source, upper: Row, lower: Row, count: Int) -> Int {
  decreases count
  claim result >= 0
  claim every j in 0..count {
    every i in 0..upper.cells.size { piece_lack(source, upper, lower, i, j) <= result }
  }

  claim result == 0 or any j in 0..count {
    any i in 0..upper.cells.size { piece_lack(source, upper, lower, i, j) == result }
  }

  if count <= 0 { return 0 }
  max(
    most_of_pairs(source, upper, lower, count - 1),
    most_above(source, upper, lower, upper.cells.size, count - 1),
  )
}

spec fn most_above(source: Source, upper: Row, lower: Row, count: Int, j: Int) -> Int {
  decreases count
  claim result >= 0
  claim every i in 0..count { piece_lack(source, upper, lower, i, j) <= result }
  claim result == 0 or any i in 0..count { piece_lack(source, upper, lower, i, j) == result }

  if count <= 0 { return 0 }
  max(
    most_above(source, upper, lower, count - 1, j),
    piece_lack(source, upper, lower, count - 1, j),
  )
}

proof fn most_lack_is_row_lack(source: Source, upper: Row, lower: Row, between: Run, most: Int) {
  require are_rows(source, upper, lower), between.is_from(source.list, upper.end - 1, lower.start)
  require is_most_lack(upper.cells, lower.cells, between, most)
  claim most == row_lack(source, upper, lower)

  prove every j in 0..lower.cells.size {
    every i in 0..upper.cells.size {
      cell_lack(upper.cells[i], lower.cells[j], between) == piece_lack(source, upper, lower, i, j)
    }
  } by {
    lack_of_cells(source, upper, lower, between, i, j)
  }
}

proof fn row_lack_is_limited(source: Source, upper: Row, lower: Row, most_room: Int) {
  require are_rows(source, upper, lower)
  require limits_room(source, upper, lower, most_room)

  spec limit = max(0, upper.bottom + most_room - lower.top)
  claim row_lack(source, upper, lower) <= limit

  prove every j in 0..lower.cells.size {
    every i in 0..upper.cells.size { piece_lack(source, upper, lower, i, j) <= limit }
  } by {
    lack_is_limited(source, upper, lower, most_room, i, j)
  }
}

// Whether a shift is enough for every piece of a row to clear every piece of one above it.
spec fn clears(source: Source, upper: PlacedRow, lower: Row, shift: Int) -> Bool {
  upper.shift + row_lack(source, upper.row, lower) <= shift
}

spec fn rests_on(source: Source, upper: PlacedRow, lower: Row, shift: Int) -> Bool {
  upper.shift + row_lack(source, upper.row, lower) == shift
}

proof fn all_rows_are_cleared(
  source: Source,
  placed: [PlacedRow],
  last: Int,
  row: Row,
  shift: Int,
) {
  require are_placed(source, placed),
    0 <= last < placed.size,
    are_rows(source, placed[last].row, row)
  require placed[last].shift <= shift, placed[last].reach + row.most_thickness <= row.top + shift

  claim every i in 0..last + 1 { clears(source, placed[i], row, shift) } by {
    rows_are_in_order(source, placed, i, last)
    thickness_limits_room(source, placed[i].row, row)
    row_lack_is_limited(
      source,
      placed[i].row,
      row,
      placed[i].row.most_thickness + row.most_thickness,
    )
  }
}

spec fn is_least_shift(source: Source, placed: [PlacedRow], row: Row, shift: Int) -> Bool {
  if placed.is_empty() { return shift == 0 }
  (every i in 0..placed.size { clears(source, placed[i], row, shift) })
    and (shift == placed[placed.size - 1].shift
      or any i in 0..placed.size { rests_on(source, placed[i], row, shift) })
}

// How many fragments these rows have.
spec fn end_of(placed: [PlacedRow]) -> Int {
  if placed.is_empty() { 0 } else { placed[placed.size - 1].row.end }
}

spec fn comes_next(source: Source, placed: [PlacedRow], next: PlacedRow) -> Bool {
  is_row(source, next.row)
    and next.row.start == end_of(placed)
    and is_least_shift(source, placed, next.row, next.shift)
    and 0 <= next.shift <= shift_limit(source, next.row)
    and overflow.fits_row_bound(next.reach)
    and next.reach == max(
      next.row.bottom + next.shift + next.row.most_thickness,
      if placed.is_empty() {
        next.row.bottom + next.shift + next.row.most_thickness
      } else {
        placed[placed.size - 1].reach
      },
    )
}

spec fn are_placed(source: Source, placed: [PlacedRow]) -> Bool {
  opaque
  every at in 0..placed.size { comes_next(source, placed[..at], placed[at]) }
}

proof fn row_is_placed(source: Source, placed: [PlacedRow], at: Int) {
  require are_placed(source, placed), 0 <= at < placed.size
  claim comes_next(source, placed[..at], placed[at])
  claim is_row(source, placed[at].row)
  claim placed[at].row.start == if at == 0 { 0 } else { placed[at - 1].row.end }
}

proof fn rows_are_in_order(source: Source, placed: [PlacedRow], i: Int, j: Int) {
  require are_placed(source, placed), 0 <= i <= j < placed.size
  decreases j - i
  claim is_row(source, placed[i].row) and is_row(source, placed[j].row)
  claim placed[i].shift <= placed[j].shift
  claim placed[i].row.bottom + placed[i].shift + placed[i].row.most_thickness <= placed[j].reach
  claim i == j
    or placed[i].row.end <= placed[j].row.start
      and clears(source, placed[i], placed[j].row, placed[j].shift)

  if i < j { rows_are_in_order(source, placed, i, j - 1) }
}

// Whether a fragment has moved by the shift of a row that has it.
spec fn is_shifted(fragments: [Fragment], placed: [PlacedRow], moved: [Fragment], i: Int) -> Bool {
  0 <= i < fragments.size
    and i < moved.size
    and placed.size > 0
    and placed[row_with(placed, i)].row.start <= i < placed[row_with(placed, i)].row.end
    and moved[i] == Fragment { ..fragments[i], y: moved[i].y }
    and moved[i].y == fragments[i].y + placed[row_with(placed, i)].shift
}

spec fn row_with(placed: [PlacedRow], i: Int) -> Int {
  decreases placed.size
  claim 0 <= result < max(1, placed.size)

  if placed.size <= 1 { return 0 }
  if placed[placed.size - 1].row.start <= i {
    placed.size - 1
  } else {
    row_with(placed[..placed.size - 1], i)
  }
}

spec fn is_finished(source: Source, placed: [PlacedRow], moved: [Fragment]) -> Bool {
  source.is_good()
    and are_placed(source, placed)
    and moved.size == source.fragments.size
    and every i in 0..moved.size { is_shifted(source.fragments, placed, moved, i) }
}

// A row has all of a line, and nothing else.
proof fn rows_are_lines(source: Source, placed: [PlacedRow], moved: [Fragment], i: Int, j: Int) {
  require is_finished(source, placed, moved), 0 <= i <= j < moved.size
  claim is_shifted(source.fragments, placed, moved, i)
    and is_shifted(source.fragments, placed, moved, j)
  claim row_with(placed, i) <= row_with(placed, j)
  claim (row_with(placed, i) == row_with(placed, j))
    == (source.fragments[i].line == source.fragments[j].line)

  a = row_with(placed, i)
  b = row_with(placed, j)
  rows_are_in_order(source, placed, min(a, b), max(a, b))

  if a < b {
    room.fragments_are_in_order(source.fragments, i, placed[a].row.end)
  }
}

proof fn row_has_fragment(source: Source, placed: [PlacedRow], moved: [Fragment], at: Int, i: Int) {
  require is_finished(source, placed, moved),
    0 <= at < placed.size,
    placed[at].row.start <= i < placed[at].row.end
  claim 0 <= i < moved.size and row_with(placed, i) == at

  rows_are_in_order(source, placed, min(at, row_with(placed, i)), max(at, row_with(placed, i)))
}

proof fn piece_is_shifted(source: Source, placed: [PlacedRow], moved: [Fragment], piece: Int) {
  require is_finished(source, placed, moved), 0 <= piece < 2 * moved.size - 1

  spec given = area_of(source.fragments, piece)
  spec at = row_with(placed, first_of(piece))
  claim at < placed.size and is_piece(moved, piece) == is_piece(source.fragments, piece)
  claim moved[first_of(piece)].line == source.fragments[first_of(piece)].line
  claim if is_piece(moved, piece) {
    area_of(moved, piece) == room.Area {
      ..given,
      top: given.top + placed[at].shift,
      bottom: given.bottom + placed[at].shift,
    } and 0 <= piece - 2 * placed[at].row.start < placed[at].row.cells.size
  }

  rows_are_lines(source, placed, moved, first_of(piece), last_of(piece))
}

proof fn pair_is_shifted(
  source: Source,
  placed: [PlacedRow],
  moved: [Fragment],
  upper: Int,
  lower: Int,
) {
  require is_finished(source, placed, moved)
  require room.is_in_the_way(source.list, moved, upper, lower)
    or room.is_in_the_way(source.list, source.fragments, upper, lower)

  spec a = row_with(placed, first_of(upper))
  spec b = row_with(placed, first_of(lower))
  claim room.is_in_the_way(source.list, moved, upper, lower)
    and room.is_in_the_way(source.list, source.fragments, upper, lower)
    and a < b < placed.size
    and room.spare_height(source.list, moved, upper, lower)
      == room.spare_height(source.list, source.fragments, upper, lower)
        + placed[b].shift
        - placed[a].shift

  piece_is_shifted(source, placed, moved, upper)
  piece_is_shifted(source, placed, moved, lower)
  rows_are_lines(source, placed, moved, first_of(upper), first_of(lower))
}

proof fn pair_has_room(
  source: Source,
  placed: [PlacedRow],
  moved: [Fragment],
  upper: Int,
  lower: Int,
) {
  require is_finished(source, placed, moved), room.is_in_the_way(source.list, moved, upper, lower)
  claim room.spare_height(source.list, moved, upper, lower) >= 0

  a = row_with(placed, first_of(upper))
  b = row_with(placed, first_of(lower))
  pair_is_shifted(source, placed, moved, upper, lower)
  rows_are_in_order(source, placed, a, b)
  prove piece_lack(
    source,
    placed[a].row,
    placed[b].row,
    upper - 2 * placed[a].row.start,
    lower - 2 * placed[b].row.start,
  ) <= row_lack(source, placed[a].row, placed[b].row)
}

proof fn resting_row_is_pressed(
  source: Source,
  placed: [PlacedRow],
  moved: [Fragment],
  a: Int,
  b: Int,
  line: Int,
) {
  require is_finished(source, placed, moved), 0 <= a < b < placed.size
  require placed[a].shift < placed[b].shift,
    rests_on(source, placed[a], placed[b].row, placed[b].shift)
  require every i in placed[b].row.start..placed[b].row.end {
    0 <= i < moved.size and moved[i].line == line
  }

  claim room.is_pressed(source.list, moved, line)

  above = placed[a].row
  below = placed[b].row
  prove every j in 0..below.cells.size {
    every i in 0..above.cells.size {
      if piece_lack(source, above, below, i, j) == row_lack(source, above, below) {
        room.is_pressed(source.list, moved, line)
      }
    }
  } by {
    upper = 2 * above.start + i
    lower = 2 * below.start + j
    pair_is_shifted(source, placed, moved, upper, lower)
    row_has_fragment(source, placed, moved, a, first_of(upper))
    row_has_fragment(source, placed, moved, b, first_of(lower))
  }
}

proof fn fragment_is_spread(source: Source, placed: [PlacedRow], moved: [Fragment], i: Int) {
  require is_finished(source, placed, moved), 0 <= i < moved.size

  spec given = source.fragments
  claim is_spread(given, moved, i)
  claim i == 0
    or moved[i].y - given[i].y == moved[i - 1].y - given[i - 1].y
    or room.is_pressed(source.list, moved, moved[i].line)

  b = row_with(placed, i)
  rows_are_lines(source, placed, moved, max(0, i - 1), i)
  row_is_placed(source, placed, b)
  if b > 0 { row_is_placed(source, placed, b - 1) }
  if i > 0 and given[i - 1].line != given[i].line {
    row_has_fragment(source, placed, moved, b - 1, i - 1)
    if placed[b].shift != placed[b - 1].shift {
      prove every a in 0..b {
        if rests_on(source, placed[..b][a], placed[b].row, placed[b].shift) {
          room.is_pressed(source.list, moved, moved[i].line)
        }
      } by {
        resting_row_is_pressed(source, placed, moved, a, b, moved[i].line)
      }
    }
  }
}

proof fn placed_rows_have_room(source: Source, placed: [PlacedRow], moved: [Fragment]) {
  require is_finished(source, placed, moved)

  spec given = source.fragments
  claim every i in 0..moved.size { is_spread(given, moved, i) }
  claim room.has_room_between_lines(source.list, moved)
  claim room.has_least_room_between_lines(source.list, given, moved)

  prove every i in 0..moved.size { is_spread(given, moved, i) } by {
    fragment_is_spread(source, placed, moved, i)
  }

  prove every i in 1..moved.size {
    moved[i].y - given[i].y == moved[i - 1].y - given[i - 1].y
      or room.is_pressed(source.list, moved, moved[i].line)
  } by {
    fragment_is_spread(source, placed, moved, i)
  }

  prove every lower in 0..2 * moved.size {
    every upper in 0..2 * moved.size {
      if room.is_in_the_way(source.list, moved, upper, lower) {
        room.spare_height(source.list, moved, upper, lower) >= 0
      }
    }
  } by {
    pair_has_room(source, placed, moved, upper, lower)
  }
}

// A span can push a row down from the line where it begins or ends, and from the line next to that.
spec fn shift_limit(source: Source, row: Row) -> Int {
  listing.allowance_passed(source.list, row.start)
    + listing.allowance_passed(source.list, row.end - 1)
}

proof fn shift_limit_fits_bound(source: Source, row: Row) {
  require source.is_good(), is_row(source, row)
  claim overflow.fits_shift_bound(shift_limit(source, row))

  listing.allowance_is_passed(source.list, row.start, row.end - 1)
}

proof fn shift_is_limited(source: Source, placed: [PlacedRow], at: Int, row: Row) {
  require source.is_good(),
    are_placed(source, placed),
    0 <= at < placed.size,
    is_row(source, row),
    row.start == end_of(placed)

  spec upper = placed[at]
  claim 0 <= upper.shift
    and upper.shift + row_lack(source, upper.row, row) <= shift_limit(source, row)
  claim overflow.fits_row_bound(upper.reach)

  rows_are_in_order(source, placed, at, placed.size - 1)
  passed = listing.allowance_passed(source.list, row.end - 1)
    - listing.allowance_passed(source.list, upper.row.start)
  listing.allowance_is_passed(source.list, upper.row.start, row.end - 1)
  listing.allowance_is_passed(source.list, upper.row.end - 1, row.start)
  prove every j in 0..row.cells.size {
    every i in 0..upper.row.cells.size { piece_lack(source, upper.row, row, i, j) <= passed }
  } by {
    (above, below) = (2 * upper.row.start + i, 2 * row.start + j)
    room.room_is_passed(source.list, upper.row.start, above, below, row.end - 1)
    room.pieces_are_in_order(source.fragments, above, below)
  }
}

proof fn levels_are_limited(source: Source, upper: Row, lower: Row) {
  require are_rows(source, upper, lower)
  claim is_thickness(upper.whole.level.thickness) and is_thickness(lower.whole.level.thickness)
  claim is_thickness(listing.thickness_around(source.list, upper.end - 1, lower.start))
  claim is_thickness(listing.thickness_around(source.list, upper.start, lower.end - 1))

  listing.thickness_is_limited(source.list, upper.start, upper.end - 1)
  listing.thickness_is_limited(source.list, lower.start, lower.end - 1)
}
