// A shape that's built in parts has all that they have, and no more.
part of tight

spec fn are_tight(parts: [Shape], list: [Entry], fragments: [Fragment], at: Int) -> Bool {
  every part in parts { part.is_solid() and is_tight(part, list, fragments, at) }
}

proof fn adding_keeps_tight(
  before: Shape,
  other: Shape,
  after: Shape,
  list: [Entry],
  fragments: [Fragment],
  at: Int,
) {
  require is_tight(before, list, fragments, at), is_tight(other, list, fragments, at)
  require adds_no_more(before, other, 0, after)
  claim is_tight(after, list, fragments, at)
}

proof fn union_is_tight(
  shape: Shape,
  parts: [Shape],
  list: [Entry],
  fragments: [Fragment],
  at: Int,
) {
  require is_union(shape, parts), are_tight(parts, list, fragments, at)
  claim is_tight(shape, list, fragments, at)
}

proof fn union_holds_item(
  shape: Shape,
  parts: [Shape],
  item: Item,
  padding: Int,
  shapes: [Shape],
  fragments: [Fragment],
) {
  require is_union(shape, parts)
  require any part in parts { part.holds_item(item, padding, shapes, fragments) }
  claim shape.holds_item(item, padding, shapes, fragments)
}

proof fn growing_keeps_items(
  before: Shape,
  after: Shape,
  list: [Entry],
  at: Int,
  shapes: [Shape],
  fragments: [Fragment],
) {
  require before.grows_to(after)
  claim every item: Item {
    if before.holds_item(item, item.standoff(list, at), shapes, fragments) {
      after.holds_item(item, item.standoff(list, at), shapes, fragments)
    }
  }
}
