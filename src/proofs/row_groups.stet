// A row that clears a group's reach clears each row in it.
part of down

// The index of a group's first row, given that of its last.
spec fn first_row(group: RowGroup, last: Int) -> Int { last + 1 - group.size }

// Whether a group has the rows from its first up to this one.
spec fn is_group(source: Source, placed: [PlacedRow], group: RowGroup, last: Int) -> Bool {
  0 <= first_row(group, last) <= last < placed.size
    and group.summary.run.is_from(
      source.list,
      max(0, placed[first_row(group, last)].row.start - 1),
      placed[last].row.end - 1,
    )
    and overflow.fits_row_bound(group.summary.reach)
    and every i in first_row(group, last)..last + 1 {
      placed[i].row.bottom + placed[i].shift + placed[i].row.most_thickness <= group.summary.reach
    }
}

spec fn are_groups(source: Source, placed: [PlacedRow], groups: [RowGroup]) -> Bool {
  every at in 0..groups.size { is_group(source, placed, groups[at], at) }
}

spec fn are_grouped(source: Source, placed: [PlacedRow], groups: [RowGroup]) -> Bool {
  groups.size == placed.size and are_groups(source, placed, groups)
}

proof fn row_is_group(source: Source, placed: [PlacedRow], at: Int) {
  require source.is_good(), are_placed(source, placed), 0 <= at < placed.size

  spec row = placed[at].row
  claim is_row(source, row)
    and overflow.fits_shift_bound(placed[at].shift)
    and (row.start == 0) == (at == 0)
  claim at == 0 or row.entry.then(row.whole).is_from(source.list, row.start - 1, row.end - 1)

  shift_limit_fits_bound(source, row)
  if at > 0 {
    runs_join(source.list, row.entry, row.whole, row.start - 1, row.start, row.end - 1)
  }
}

proof fn groups_join(
  source: Source,
  placed: [PlacedRow],
  above: RowGroup,
  below: RowGroup,
  last: Int,
) {
  require source.is_good(), are_placed(source, placed)
  require is_group(source, placed, below, last),
    is_group(source, placed, above, first_row(below, last) - 1)

  spec both = joined(above, below)
  claim is_group(source, placed, both, last)

  row_is_placed(source, placed, first_row(below, last))
  rows_are_in_order(source, placed, first_row(both, last), first_row(below, last) - 1)
  rows_are_in_order(source, placed, first_row(below, last), last)
  runs_join(
    source.list,
    above.summary.run,
    below.summary.run,
    max(0, placed[first_row(both, last)].row.start - 1),
    placed[first_row(below, last)].row.start - 1,
    placed[last].row.end - 1,
  )
}

spec fn is_above(
  source: Source,
  placed: [PlacedRow],
  group: RowGroup,
  last: Int,
  row: Row,
  between: Run,
) -> Bool {
  source.is_good()
    and are_placed(source, placed)
    and is_group(source, placed, group, last)
    and are_rows(source, placed[last].row, row)
    and between.is_from(source.list, placed[last].row.end - 1, row.start)
}

proof fn group_is_above(
  source: Source,
  placed: [PlacedRow],
  group: RowGroup,
  last: Int,
  row: Row,
  between: Run,
) {
  require is_above(source, placed, group, last, row, between)
  claim is_thickness(group.summary.run.level.thickness)
    and is_thickness(between.level.thickness)
    and is_thickness(row.whole.level.thickness)
  claim first_row(group, last) == 0
    or group.summary.run.then(between)
      .is_from(source.list, placed[first_row(group, last) - 1].row.end - 1, row.start)

  first = max(0, placed[first_row(group, last)].row.start - 1)
  levels_are_limited(source, placed[last].row, row)
  listing.thickness_is_limited(source.list, first, placed[last].row.end - 1)
  row_is_placed(source, placed, first_row(group, last))
  rows_are_in_order(source, placed, first_row(group, last), last)
  runs_join(source.list, group.summary.run, between, first, placed[last].row.end - 1, row.start)
}

proof fn group_is_cleared(
  source: Source,
  placed: [PlacedRow],
  group: RowGroup,
  last: Int,
  row: Row,
  between: Run,
  shift: Int,
) {
  spec extra = extra_limit(group.summary.run, between, row.whole)

  require is_above(source, placed, group, last, row, between), placed[last].shift <= shift
  require group.summary.reach + row.most_thickness + extra <= row.top + shift

  claim every i in first_row(group, last)..last + 1 { clears(source, placed[i], row, shift) } by {
    first = max(0, placed[first_row(group, last)].row.start - 1)
    most_room = placed[i].row.most_thickness + row.most_thickness + extra
    rows_are_in_order(source, placed, first_row(group, last), i)
    rows_are_in_order(source, placed, i, last)
    runs_limit_room(
      source,
      placed[i].row,
      row,
      group.summary.run,
      between,
      first,
      placed[last].row.end - 1,
      most_room,
    )
    row_lack_is_limited(source, placed[i].row, row, most_room)
  }
}
