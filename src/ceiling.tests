test "a ceiling gives the least reach of the steps over some columns" (reaches: List<u8?>) {
  var outer = Edge()
  for at, found in reaches {
    if found is some(reach) { outer.cover(Step { left: 2 * at, right: 2 * at + 2, reach }) }
  }

  ceiling = Ceiling(outer)
  for left in -1..min(2 * reaches.size, 40) {
    for right in left + 1..2 * reaches.size + 2 by 3 {
      expect ceiling.least_reach(left, right)
        == outer.over(left, right).map(step => step.reach).min()
    }
  }
}
