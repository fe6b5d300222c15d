// Makes room between lines.
//
// Two pieces of text need as much room between them as the padding of the spans that are around one
// and not the other. Wherever they're closer than that from side to side, the later one has to be
// that far below the earlier one. So in any column, outlines are stacked in reading order, which is
// what lets each be described by just its top and bottom edges.
import ./geometry { Rect }
import ./text { Fragment, are_lines_stacked, space_between }
import ./tree { Level, Tree }

// A fragment, or the space between two of them. A space is at the level of the spans around both of
// its neighbors, and a fragment counts as one deeper than the spans around it.
type Cell {
  box: Rect,
  level: Level,
  since_start: Level,  // The outermost level from the start of the line to here.
  until_end: Level,    // The outermost level from here to the end of the line.
}

// A line, at the height where the caller put it.
type Row {
  cells: List<Cell>,
  entry: Level,  // The spans that come into it from the line above.
  outermost: Level,
  most_padding: Int,
  top: Int,
  bottom: Int,
}

type PlacedRow {
  row: Row,
  shift: Int,
  reach: Int,  // No outline around this line or an earlier one has to go below this.
}

// Moves each line down until its outlines clear those above it. The lines below move along, so no
// two get closer together.
pub fn spread(fragments: [Fragment], tree: Tree) -> List<Fragment> {
  spec needs_no_room = tree.is_unpadded() and are_lines_stacked(fragments)
  claim result.size == fragments.size
  claim every i in 0..result.size { is_spread(fragments, result, i) }
  claim if needs_no_room { result == fragments }

  var moved = List<Fragment>(), placed = List<PlacedRow>()
  while moved.size < fragments.size {
    decreases fragments.size - moved.size
    invariant placed.is_empty() == moved.is_empty()
    invariant if placed.last() is some(last) {
      last.shift == moved[moved.size - 1].y - fragments[moved.size - 1].y
        and (moved.size == fragments.size
          or fragments[moved.size - 1].line != fragments[moved.size].line)
    }

    invariant if needs_no_room { moved == fragments[..moved.size] }
    invariant if needs_no_room and placed.last() is some(last) {
      every i in moved.size..fragments.size { last.reach <= fragments[i].y }
    }

    start = moved.size
    end = end_of_line(fragments, start)
    row = row_of(fragments, tree, start, end)
    shift = shift_below(placed, row)
    for fragment in fragments[start..end] {
      moved.push(Fragment { ..fragment, y: fragment.y + shift })
    }

    var reach = row.bottom + shift + row.most_padding
    if placed.last() is some(last) { reach = max(reach, last.reach) }
    placed.push(PlacedRow { row, shift, reach })
  }

  moved
}

// Whether a fragment has only moved down, by as much as the rest of its line, and by no less than
// the line above. The first line stays where it is.
pub spec fn is_spread(given: [Fragment], moved: [Fragment], i: Int) -> Bool {
  0 <= i < given.size
    and i < moved.size
    and moved[i] == Fragment { ..given[i], y: moved[i].y }
    and if i == 0 {
      moved[i].y == given[i].y
    } else if given[i - 1].line == given[i].line {
      moved[i].y - moved[i - 1].y == given[i].y - given[i - 1].y
    } else {
      moved[i].y - moved[i - 1].y >= given[i].y - given[i - 1].y
    }
}

fn end_of_line(fragments: [Fragment], start: Int) -> Int {
  require 0 <= start < fragments.size
  claim start < result <= fragments.size
  claim every i in start..result { fragments[i].line == fragments[start].line }
  claim result == fragments.size or fragments[result].line != fragments[start].line

  var end = start + 1
  while end < fragments.size and fragments[end].line == fragments[start].line { end += 1 }
  end
}

fn outer(a: Level, b: Level) -> Level {
  Level { depth: min(a.depth, b.depth), padding: min(a.padding, b.padding) }
}

fn Cell.new(box: Rect, level: Level) -> Cell {
  Cell { box, level, since_start: level, until_end: level }
}

fn row_of(fragments: [Fragment], tree: Tree, start: Int, end: Int) -> Row {
  require 0 <= start < end <= fragments.size
  claim if tree.is_unpadded() { result.most_padding == 0 }
  claim any i in start..end { result.top == fragments[i].y }
  claim any i in start..end { result.bottom == fragments[i].y + fragments[i].height }

  var cells = List<Cell>()
  var top = fragments[start].y, bottom = fragments[start].box().bottom, most_padding = 0
  for at in start..end {
    if at > start {
      cells.push(Cell(space_between(fragments[at - 1], fragments[at]), tree.shared[at]))
    }

    box = fragments[at].box()
    around = tree.around[at]
    cells.push(Cell(box, Level { ..around, depth: around.depth + 1 }))
    top = min(top, box.top)
    bottom = max(bottom, box.bottom)
    most_padding = max(most_padding, around.padding)
  }

  for at in 1..cells.size {
    cells[at].since_start = outer(cells[at - 1].since_start, cells[at].level)
  }

  for at in reverse 1..cells.size {
    cells[at - 1].until_end = outer(cells[at - 1].level, cells[at].until_end)
  }

  outermost = cells[0].until_end
  Row { cells, entry: tree.shared[start], outermost, most_padding, top, bottom }
}

// Returns how far a row has to move down. An outline can reach past a short line, so this looks at
// every row above that's near enough to matter.
fn shift_below(placed: [PlacedRow], row: Row) -> Int {
  claim if placed.last() is some(last) {
    result >= last.shift
      and (result == last.shift or last.reach + row.most_padding > row.top + last.shift)
  } else {
    result == 0
  }

  var shift = placed.last()?.shift else 0
  var between = row.entry
  for upper in reverse placed {
    if upper.reach + row.most_padding <= row.top + shift { break }

    always_shared = min(between.padding, min(upper.row.outermost.padding, row.outermost.padding))
    most_room = upper.row.most_padding + row.most_padding - 2 * always_shared
    if upper.row.bottom + upper.shift + most_room > row.top + shift {
      shift = max(shift, upper.shift + lack_between(upper.row.cells, row.cells, between, most_room))
    }

    between = outer(between, outer(upper.row.outermost, upper.row.entry))
  }

  shift
}

// Returns how much further apart two rows have to be. between is the outermost level from the end
// of one to the start of the other, and no two of their cells need more than most_room.
fn lack_between(upper: [Cell], lower: [Cell], between: Level, most_room: Int) -> Int {
  var most = 0, first = 0
  for below in lower {
    while first < upper.size and upper[first].box.right + most_room <= below.box.left { first += 1 }
    for above in upper[first..] {
      if below.box.right + most_room <= above.box.left { break }
      most = max(most, lack(above, below, between))
    }
  }

  most
}

// Returns how much further down the lower of two cells has to be, or 0 if they're clear.
fn lack(above: Cell, below: Cell, between: Level) -> Int {
  shared = outer(between, outer(above.until_end, below.since_start))

  // A space is in the way only of what's outside its span.
  if shared.depth == above.level.depth or shared.depth == below.level.depth { return 0 }

  room = above.level.padding + below.level.padding - 2 * shared.padding
  if above.box.right + room <= below.box.left or below.box.right + room <= above.box.left {
    return 0
  }

  max(0, above.box.bottom + room - below.box.top)
}
