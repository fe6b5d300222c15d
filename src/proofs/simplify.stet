part of simplify

// Whether an edge has the same columns as before, and hasn't moved inward.
spec fn is_pushed_out(before: [Step], after: [Step]) -> Bool {
  every x: Int {
    is_at_least(reach_at(after, x), reach_at(before, x))
      and (reach_at(after, x) is none) == (reach_at(before, x) is none)
  }
}

spec fn Clearance.fits_measure_limit(self) -> Bool {
  overflow.is_size(@margin) and overflow.is_size(@standoff)
}

// Whether an edge has only moved where that keeps it clear of what faces it.
spec fn stops_short(before: [Step], after: [Step], facing: Facing, margin: Int) -> Bool {
  every x: Int {
    reach_at(after, x) == reach_at(before, x)
      or not are_within(reach_at(after, x), reach_at(facing.margins.steps, x), 0)
        and every near in x - margin..x + margin + 1 {
          not are_within(reach_at(after, x), reach_at(facing.items.steps, near), margin)
        }
  }
}

// Whether a step could go this far, clear of what faces it and well inside its parent.
spec fn is_limit(
  limit: Int,
  step: Step,
  facing: Facing,
  parent: Ceiling?,
  clearance: Clearance,
) -> Bool {
  (margin, standoff) = (clearance.margin, clearance.standoff)
  (every x in step.left - margin..step.right + margin {
    if reach_at(facing.items.steps, x) is some(reach) { limit <= -reach - margin }
  })
    and (every x in step.left..step.right {
      if reach_at(facing.margins.steps, x) is some(reach) { limit <= -reach }
    })
    and if parent is some(outer) {
      every x in step.left - standoff..step.right + standoff {
        if reach_at(outer.steps, x) is some(reach) { limit <= reach - standoff }
      }
    }
}

// Whether nothing has changed, except that one edge of one shape has been pushed out.
spec fn is_smoothed(before: [Shape], after: [Shape], child: Int, side: Side) -> Bool {
  0 <= child < before.size
    and after.size == before.size
    and (every at in 0..before.size { at == child or identical(after[at], before[at]) })
    and after[child].steps(side.opposite()) == before[child].steps(side.opposite())
    and is_pushed_out(before[child].steps(side), after[child].steps(side))
}

proof fn smoothing_keeps_headroom(before: [Step], after: [Step]) {
  require edge.are_in_order(before), has_headroom(before), is_pushed_out(before, after)
  require every step in after {
    any other in before { step.reach <= other.reach }
  }

  claim has_headroom(after)

  prove every step in before { step.reach <= overflow.shape_bound } by {
    prove reach_at(before, step.left) == some(step.reach)
  }
}

proof fn child_is_inside(
  shapes: [Shape],
  list: [Entry],
  fragments: [Fragment],
  at: Int,
  child: Int,
  side: Side,
) {
  require listing.is_tree(list),
    hold_their_spans(shapes, list, fragments),
    Item.node(child).is_in(list, at)

  spec standoff = Item.node(child).standoff(list, at)
  claim overflow.is_size(standoff)
  claim at == 0 or is_beyond(shapes[at].steps(side), shapes[child].steps(side), standoff)
}

proof fn smoothing_keeps_spans(
  before: [Shape],
  after: [Shape],
  list: [Entry],
  fragments: [Fragment],
  at: Int,
  child: Int,
  side: Side,
) {
  require hold_their_spans(before, list, fragments),
    is_child(list, child, at),
    is_smoothed(before, after, child, side)
  require at == 0
    or is_beyond(
      before[at].steps(side),
      after[child].steps(side),
      max(list[at].padding, list[child].margin),
    )
  claim hold_their_spans(after, list, fragments)

  prove every other in 1..after.size {
    shape.holds_span(after[other], after, list, fragments, other)
  } by {
    prove every item: Item {
      if item.is_in(list, other) {
        after[other].holds_item(item, item.standoff(list, other), after, fragments)
      }
    } by {
      shape.growing_keeps_item(
        before[other],
        after[other],
        item,
        item.standoff(list, other),
        before,
        fragments,
      )
    }
  }
}

// Whether what faces a step takes in one side of an item, and that item's margin.
spec fn is_behind(
  facing: Facing,
  shapes: [Shape],
  list: [Entry],
  fragments: [Fragment],
  item: Item,
  side: Side,
) -> Bool {
  opaque
  margin = item.entry(list).margin
  (every x: Int {
    is_at_least(reach_at(facing.items.steps, x), shape.item_reach(shapes, fragments, item, side, x))
  })
    and if item is :node(at) and 0 <= at < shapes.size and margin > 0 {
      is_beyond(facing.margins.steps, shapes[at].steps(side), margin)
    }
}

proof fn stays_behind(
  before: Facing,
  after: Facing,
  shapes: [Shape],
  list: [Entry],
  fragments: [Fragment],
  item: Item,
  side: Side,
) {
  require is_behind(before, shapes, list, fragments, item, side)
  require every x: Int {
    is_at_least(reach_at(after.items.steps, x), reach_at(before.items.steps, x))
  }

  require every x: Int {
    is_at_least(reach_at(after.margins.steps, x), reach_at(before.margins.steps, x))
  }

  claim is_behind(after, shapes, list, fragments, item, side)
}

// An edge that stops short of what faces it keeps the larger margin from each item there.
proof fn keeps_clear(
  before: [Step],
  after: [Step],
  facing: Facing,
  own: Int,
  shapes: [Shape],
  list: [Entry],
  fragments: [Fragment],
  item: Item,
  side: Side,
  x: Int,
  near: Int,
) {
  spec margin = max(own, item.entry(list).margin)

  require own >= 0, shapes.size == list.size, stops_short(before, after, facing, own)
  require is_behind(facing, shapes, list, fragments, item, side)
  require Int.min_value() <= x <= Int.max_value(), Int.min_value() <= near <= Int.max_value()
  require x - margin <= near <= x + margin

  claim reach_at(after, x) == reach_at(before, x)
    or not are_within(
      reach_at(after, x),
      shape.item_reach(shapes, fragments, item, side, near),
      margin,
    )
}

// Whether one side of an item faces another item in the same node.
spec fn is_met_first(list: [Entry], at: Int, other: Item, item: Item, side: Side) -> Bool {
  if side is :top {
    shape.are_in_turn(list, at, other, item)
  } else {
    shape.are_in_turn(list, at, item, other)
  }
}

proof fn items_meet_in_order(in_order: [Item], items: [Item], list: [Entry], at: Int, side: Side) {
  require listing.is_tree(list), tree.are_items(in_order, list, at)
  require items == if side is :top { in_order } else { in_order.reversed() }
  claim every done in 0..items.size, other: Item {
    if is_met_first(list, at, other, items[done], side) { items[..done].has(other) }
  } by {
    tree.every_item_is_listed(in_order, list, at, other)
    if in_order.find(other) is some(i) {
      j = if side is :top { done } else { items.size - 1 - done }
      if i != j {
        tree.items_are_in_order(in_order, list, at, min(i, j), max(i, j))
      }

      position = if side is :top { i } else { items.size - 1 - i }
      prove position < done and items[..done][position] == other
    }
  }
}

proof fn smoothing_keeps_stacks(
  before: [Shape],
  after: [Shape],
  list: [Entry],
  fragments: [Fragment],
  at: Int,
  child: Int,
  side: Side,
  facing: Facing,
) {
  require are_all_stacked(before, list, fragments),
    listing.is_tree(list),
    before.size == list.size,
    is_child(list, child, at),
    is_smoothed(before, after, child, side)
  require stops_short(
    before[child].steps(side),
    after[child].steps(side),
    facing,
    list[child].margin,
  )
  require every other: Item {
    if is_met_first(list, at, other, :node(child), side) {
      is_behind(facing, before, list, fragments, other, side.opposite())
    }
  }

  claim are_all_stacked(after, list, fragments)

  prove every node in 0..list.size, upper: Item, lower: Item {
    if shape.are_in_turn(list, node, upper, lower) {
      shape.are_stacked(after, fragments, upper, lower, shape.margin_between(list, upper, lower))
    }
  } by {
    margin = shape.margin_between(list, upper, lower)
    prove shape.are_stacked(before, fragments, upper, lower, margin)
    prove every x: Int, near: Int {
      if x - margin <= near <= x + margin {
        not are_within(
          shape.item_reach(after, fragments, upper, :bottom, x),
          shape.item_reach(after, fragments, lower, :top, near),
          margin,
        )
      }
    } by {
      (was, now) = (before[child].steps(side), after[child].steps(side))
      if side is :bottom and upper == :node(child) {
        keeps_clear(
          was,
          now,
          facing,
          list[child].margin,
          before,
          list,
          fragments,
          lower,
          :top,
          x,
          near,
        )
      } else if side is :top and lower == :node(child) {
        keeps_clear(
          was,
          now,
          facing,
          list[child].margin,
          before,
          list,
          fragments,
          upper,
          :bottom,
          near,
          x,
        )
      }
    }
  }
}
