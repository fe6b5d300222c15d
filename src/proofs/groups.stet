// A row that clears a group's reach clears each row in it.
part of down

// The index of a group's first row, given that of its last.
spec fn Group.first(self, last: Int) -> Int { last + 1 - @size }

// Whether a group has the rows from its first up to this one.
spec fn is_group(source: Source, placed: [PlacedRow], group: Group, last: Int) -> Bool {
  0 <= group.first(last) <= last < placed.size
    and group.run.is_from(
      source.list,
      max(0, placed[group.first(last)].row.start - 1),
      placed[last].row.end - 1,
    )
    and overflow.fits_row_bound(group.reach)
    and every i in group.first(last)..last + 1 {
      placed[i].row.bottom + placed[i].shift + placed[i].row.most_thickness <= group.reach
    }
}

spec fn are_groups(source: Source, placed: [PlacedRow], groups: [Group]) -> Bool {
  every at in 0..groups.size { is_group(source, placed, groups[at], at) }
}

spec fn are_grouped(source: Source, placed: [PlacedRow], groups: [Group]) -> Bool {
  groups.size == placed.size and are_groups(source, placed, groups)
}

proof fn row_is_group(source: Source, placed: [PlacedRow], at: Int) {
  require source.is_good(), are_placed(source, placed), 0 <= at < placed.size

  spec row = placed[at].row
  claim is_row(source, row)
    and overflow.fits_shift_bound(placed[at].shift)
    and (row.start == 0) == (at == 0)
  claim at == 0 or row.entry.then(row.whole).is_from(source.list, row.start - 1, row.end - 1)

  shift_limit_fits_bound(source, row)
  if at > 0 {
    runs_join(source.list, row.entry, row.whole, row.start - 1, row.start, row.end - 1)
  }
}

proof fn groups_join(
  source: Source,
  placed: [PlacedRow],
  above: Group,
  below: Group,
  last: Int,
  joined: Group,
) {
  require source.is_good(), are_placed(source, placed)
  require is_group(source, placed, below, last),
    is_group(source, placed, above, below.first(last) - 1)
  require joined.size == above.size + below.size,
    joined.run == above.run.then(below.run),
    joined.reach == max(above.reach, below.reach)
  claim is_group(source, placed, joined, last)

  row_is_placed(source, placed, below.first(last))
  rows_are_in_order(source, placed, joined.first(last), below.first(last) - 1)
  rows_are_in_order(source, placed, below.first(last), last)
  runs_join(
    source.list,
    above.run,
    below.run,
    max(0, placed[joined.first(last)].row.start - 1),
    placed[below.first(last)].row.start - 1,
    placed[last].row.end - 1,
  )
}

spec fn is_above(
  source: Source,
  placed: [PlacedRow],
  group: Group,
  last: Int,
  row: Row,
  between: Run,
) -> Bool {
  source.is_good()
    and are_placed(source, placed)
    and is_group(source, placed, group, last)
    and are_rows(source, placed[last].row, row)
    and between.is_from(source.list, placed[last].row.end - 1, row.start)
}

proof fn group_is_above(
  source: Source,
  placed: [PlacedRow],
  group: Group,
  last: Int,
  row: Row,
  between: Run,
) {
  require is_above(source, placed, group, last, row, between)
  claim is_thickness(group.run.level.thickness)
    and is_thickness(between.level.thickness)
    and is_thickness(row.whole.level.thickness)
  claim group.first(last) == 0
    or group.run.then(between)
      .is_from(source.list, placed[group.first(last) - 1].row.end - 1, row.start)

  first = max(0, placed[group.first(last)].row.start - 1)
  levels_are_limited(source, placed[last].row, row)
  listing.thickness_is_limited(source.list, first, placed[last].row.end - 1)
  row_is_placed(source, placed, group.first(last))
  rows_are_in_order(source, placed, group.first(last), last)
  runs_join(source.list, group.run, between, first, placed[last].row.end - 1, row.start)
}

proof fn group_is_cleared(
  source: Source,
  placed: [PlacedRow],
  group: Group,
  last: Int,
  row: Row,
  between: Run,
  shift: Int,
) {
  spec extra = extra_limit(group.run, between, row.whole)

  require is_above(source, placed, group, last, row, between), placed[last].shift <= shift
  require group.reach + row.most_thickness + extra <= row.top + shift

  claim every i in group.first(last)..last + 1 { clears(source, placed[i], row, shift) } by {
    first = max(0, placed[group.first(last)].row.start - 1)
    most_room = placed[i].row.most_thickness + row.most_thickness + extra
    rows_are_in_order(source, placed, group.first(last), i)
    rows_are_in_order(source, placed, i, last)
    runs_limit_room(
      source,
      placed[i].row,
      row,
      group.run,
      between,
      first,
      placed[last].row.end - 1,
      most_room,
    )
    row_lack_is_limited(source, placed[i].row, row, most_room)
  }
}
