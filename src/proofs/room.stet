part of room

pub proof fn padding_between_neighbors(list: [Entry], i: Int) {
  require listing.is_tree(list)
  claim padding_between(list, i)
    == padding_around(list, i - 1, i - 1)
      + padding_around(list, i, i)
      - 2 * padding_around(list, i - 1, i)

  prove every at in 1..list.size { list[at].start < list[at].end } by {
    prove listing.fits_parent(list, at)
  }

  prove every entry in list { entry.padding == 0 or entry.start < entry.end }

  unfold padding_between(list, i)
  unfold padding_around(list, i - 1, i - 1)
  unfold padding_around(list, i, i)
  unfold padding_around(list, i - 1, i)
}
