test "an item takes in the two groups before it if they're of one size" {
  var groups = List<Group<Int>>()
  for at in 0..15 {
    // Each group's summary is the index of its first item.
    groups.push(
      if pair_to_join(groups) is some((first, second)) {
        Group { size: first.size + second.size + 1, summary: first.summary }
      } else {
        Group { size: 1, summary: at }
      }
    )
  }

  expect groups.map(group => group.size) == [1, 1, 3, 1, 1, 3, 7, 1, 1, 3, 1, 1, 3, 7, 15]
  for at, group in groups { expect group.summary + group.size == at + 1 }
}
