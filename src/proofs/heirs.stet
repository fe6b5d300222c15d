part of heirs

pub spec fn can_inherit(list: [Entry], at: Int, heir: Int) -> Bool {
  at >= 1 and Item.node(heir).is_in(list, at) and list[at].padding == 0 and list[heir].margin == 0
}

spec fn has_fragment(columns: Edge, item: Item, fragments: [Fragment]) -> Bool {
  if item is :fragment(index) and 0 <= index < fragments.size {
    every x in fragments[index].x..fragments[index].x + fragments[index].width {
      columns.has_column(x)
    }
  }
}

spec fn Difference.has_fragment(self, item: Item, fragments: [Fragment]) -> Bool {
  has_fragment(@columns, item, fragments)
}

spec fn Difference.has_patch_of(self, tight: Shape) -> Bool {
  every side: Side, x: Int {
    if @columns.has_column(x) { @patch.reach_at(side, x) == tight.reach_at(side, x) }
  }
}

// Whether a difference's columns have all that's within an item's margin.
pub spec fn Difference.has_item(
  self,
  item: Item,
  shapes: [Shape],
  list: [Entry],
  fragments: [Fragment],
) -> Bool {
  opaque
  margin = item.entry(list).margin
  every side: Side, x: Int, near: Int {
    if x - margin <= near <= x + margin
        and shape.item_reach(shapes, fragments, item, side, x) is not none {
      @columns.has_column(near)
    }
  }
}

pub spec fn Difference.leads(self, parent: Shape, heir: Shape) -> Bool {
  every side: Side, x: Int {
    heir.reach_at(side, x)
      == if @columns.has_column(x) { @patch.reach_at(side, x) } else { parent.reach_at(side, x) }
  }
}

// Whether a difference leads from a span's shape to its heir's, and has its other items.
pub spec fn Difference.is_for(
  self,
  shapes: [Shape],
  list: [Entry],
  fragments: [Fragment],
  at: Int,
) -> Bool {
  opaque

  claim if result { shapes.size == list.size and can_inherit(list, at, @heir) }

  shapes.size == list.size
    and can_inherit(list, at, @heir)
    and @leads(shapes[at], shapes[@heir])
    and every item: Item {
      if item.is_in(list, at) and item != :node(@heir) { @has_item(item, shapes, list, fragments) }
    }
}

pub spec fn is_heir(differences: Map<Int, Difference>, list: [Entry], at: Int) -> Bool {
  0 <= at < list.size and differences.get(list[at].parent) is some(found) and found.heir == at
}

// Whether two lists have the same shapes for a node's children.
pub spec fn share_children(a: [Shape], b: [Shape], list: [Entry], at: Int) -> Bool {
  a.size == list.size and b.size == list.size and every child in 0..list.size {
    if is_child(list, child, at) { identical(a[child], b[child]) }
  }
}

pub proof fn difference_is_kept(
  difference: Difference,
  before: [Shape],
  after: [Shape],
  list: [Entry],
  fragments: [Fragment],
  at: Int,
) {
  require difference.is_for(before, list, fragments, at), share_children(before, after, list, at)
  claim every item: Item {
    if item.is_in(list, at) and item != :node(difference.heir) {
      difference.has_item(item, after, list, fragments)
    }
  }

  claim if identical(before[at], after[at]) { difference.is_for(after, list, fragments, at) }
}

// The rest of a span's shape has each of its other children, with its margin.
proof fn rest_has_items(
  difference: Difference,
  rest: Shape,
  without: [Shape],
  shapes: [Shape],
  list: [Entry],
  fragments: [Fragment],
  at: Int,
) {
  require can_inherit(list, at, difference.heir),
    shapes.size == list.size,
    without.size == list.size
  require rest.is_solid(), holds_span(rest, without, list, fragments, at)
  require every i in at + 1..list.size { i == difference.heir or identical(without[i], shapes[i]) }
  require every x: Int {
    if rest.top.has_column(x) { difference.columns.has_column(x) }
  }

  require every item: Item {
    if item.is_in(list, at) { difference.has_fragment(item, fragments) }
  }

  claim every item: Item {
    if item.is_in(list, at) and item != :node(difference.heir) {
      difference.has_item(item, shapes, list, fragments)
    }
  } by {
    prove rest.holds_item(item, item.standoff(list, at), without, fragments)
    prove difference.has_fragment(item, fragments)
  }
}

proof fn shape_is_taken_over(
  given: [Shape],
  without: [Shape],
  rest: Shape,
  whole: Shape,
  difference: Difference,
  items: [Item],
  list: [Entry],
  fragments: [Fragment],
  at: Int,
) {
  spec heir = difference.heir

  require listing.is_tree(list), can_inherit(list, at, heir), tree.are_items(items, list, at)
  require are_ready(given, list, fragments, at + 1), without.size == given.size
  require every i in 0..given.size { i == heir or identical(without[i], given[i]) }
  require rest.is_solid(),
    is_tight(rest, list, fragments, at),
    holds_span(rest, without, list, fragments, at)
  require given[heir].grows_to(whole),
    whole.surrounds(rest, 0),
    adds_no_more(given[heir], rest, 0, whole)
  require difference.has_patch_of(given[heir])
  require every x: Int {
    if rest.top.has_column(x) { difference.columns.has_column(x) }
  }

  require every item in items { difference.has_fragment(item, fragments) }

  claim is_tight(whole, list, fragments, at) and holds_span(whole, given, list, fragments, at)
  claim difference.is_for(given.with_item_at(at, whole), list, fragments, at)

  prove rest.grows_to(whole) and whole.surrounds(given[heir], 0)
  child_keeps_tight(rest, whole, given[heir], list, fragments, at, heir)
  prove every item: Item {
    if item.is_in(list, at) {
      whole.holds_item(item, item.standoff(list, at), given, fragments)
        and difference.has_fragment(item, fragments)
    }
  } by {
    every_item_is_listed(items, list, at, item)
    growing_keeps_item(rest, whole, item, item.standoff(list, at), without, fragments)
  }

  rest_has_items(difference, rest, without, given.with_item_at(at, whole), list, fragments, at)
}

pub spec fn Heritage.tight_reach(self, side: Side, x: Int) -> Int? {
  if side is :top { reach_at(@top.tight.steps, x) } else { reach_at(@bottom.tight.steps, x) }
}

pub spec fn Heritage.is_inside(self, outer: Shape) -> Bool {
  @top.is_inside(outer.top.steps)
    and @bottom.is_inside(outer.bottom.steps)
    and every side: Side, x: Int { is_at_least(outer.reach_at(side, x), @tight_reach(side, x)) }
}

// Whether a heritage has a span's tight shape, and stays inside the shape that the span has now.
pub spec fn Heritage.is_for(self, tight: Shape, now: Shape) -> Bool {
  opaque
  @is_inside(now) and every side: Side, x: Int { @tight_reach(side, x) == tight.reach_at(side, x) }
}

pub proof fn growing_keeps_heritage(heritage: Heritage, tight: Shape, before: Shape, after: Shape) {
  require heritage.is_for(tight, before), before.grows_to(after)
  claim heritage.is_for(tight, after)
}

// Whether a shape has only been filled where it has no neighbors, and inside its parent.
pub spec fn is_filled(tight: Shape, filled: Shape, parent: Shape, columns: Edge) -> Bool {
  every side: Side, x: Int {
    (was, now) = (tight.reach_at(side, x), filled.reach_at(side, x))
    now == was
      or was is not none
        and not columns.has_column(x)
        and is_at_least(now, was)
        and is_at_least(parent.reach_at(side, x), now)
  }
}
