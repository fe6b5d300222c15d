// Each heir gets its shape before it's needed, and that shape keeps the rules.
part of simplify

// What simplifying starts from. That's every tight shape, even those that aren't stored.
spec data Plan {
  list: [Entry],
  fragments: [Fragment],
  tight: [Shape],
  differences: Map<Int, Difference>,
}

// Whether a node is the heir of one that hasn't been reached.
spec fn Plan.is_waiting(self, i: Int, at: Int) -> Bool {
  heirs.is_heir(@differences, @list, i) and @list[i].parent >= at
}

// Whether all is ready to simplify a node's children, once those of the earlier nodes have been.
spec fn Plan.is_at(
  self,
  at: Int,
  shapes: [Shape],
  complete: [Shape],
  heritages: Map<Int, Heritage>,
) -> Bool {
  shapes.size == @list.size
    and complete.size == @list.size
    and @tight.size == @list.size
    and at >= 0
    and (every i in 0..complete.size { @is_waiting(i, at) or identical(shapes[i], complete[i]) })
    and (every i in 0..complete.size { @list[i].parent < at or identical(complete[i], @tight[i]) })
    and every i in at..complete.size {
      if @differences.has(i) and not @is_waiting(i, at) {
        heritages.get(i) is some(heritage) and heritage.is_for(@tight[i], complete[i])
      }
    }
}

// Whether a node's children have grown alike in both lists, and nothing else has changed.
spec fn have_children_grown(
  old_shapes: [Shape],
  old_complete: [Shape],
  shapes: [Shape],
  complete: [Shape],
  list: [Entry],
  at: Int,
) -> Bool {
  old_shapes.size == list.size
    and old_complete.size == list.size
    and shapes.size == list.size
    and complete.size == list.size
    and every i in 0..list.size {
      if is_child(list, i, at) {
        identical(shapes[i], complete[i]) and old_complete[i].grows_to(complete[i])
      } else {
        identical(shapes[i], old_shapes[i]) and identical(complete[i], old_complete[i])
      }
    }
}

proof fn smoothing_keeps_plan(
  plan: Plan,
  old_shapes: [Shape],
  old_complete: [Shape],
  shapes: [Shape],
  complete: [Shape],
  heritages: Map<Int, Heritage>,
  at: Int,
) {
  require at >= 0, plan.is_at(at + 1, old_shapes, old_complete, heritages)
  require have_children_grown(old_shapes, old_complete, shapes, complete, plan.list, at)
  claim plan.is_at(at + 1, shapes, complete, heritages)

  prove every i in at + 1..complete.size {
    if heritages.get(i) is some(heritage) and heritage.is_for(plan.tight[i], old_complete[i]) {
      heritage.is_for(plan.tight[i], complete[i])
    }
  } by {
    if heritages.get(i) is some(heritage) and heritage.is_for(plan.tight[i], old_complete[i]) {
      heirs.growing_keeps_heritage(heritage, plan.tight[i], old_complete[i], complete[i])
    }
  }
}

proof fn heir_keeps_the_rules(
  plan: Plan,
  before: [Shape],
  difference: Difference,
  filled: Shape,
  at: Int,
) {
  spec (list, fragments, heir) = (plan.list, plan.fragments, difference.heir)

  require listing.is_tree(list), keep_the_rules(before, list, fragments)
  require difference.is_for(plan.tight, list, fragments, at),
    heirs.share_children(plan.tight, before, list, at)
  require heirs.is_filled(before[heir], filled, before[at], difference.columns)

  spec after = before.with_item_at(heir, filled)
  claim keep_the_rules(after, list, fragments)

  child_is_inside(before, list, fragments, at, heir, :bottom)
  filling_is_smoothing(before[heir], filled, before[at], difference.columns, :top)
  filling_is_smoothing(before[heir], filled, before[at], difference.columns, :bottom)
  halfway = before.with_item_at(heir, Shape { top: filled.top, bottom: before[heir].bottom })
  smoothing_keeps_spans(before, halfway, list, fragments, at, heir, :top)
  smoothing_keeps_spans(halfway, after, list, fragments, at, heir, :bottom)
  heirs.difference_is_kept(difference, plan.tight, before, list, fragments, at)
  filling_keeps_stacks(before, list, fragments, difference, filled, at)
}

proof fn filling_is_smoothing(
  tight: Shape,
  filled: Shape,
  parent: Shape,
  columns: Edge,
  side: Side,
) {
  require heirs.is_filled(tight, filled, parent, columns),
    is_beyond(parent.steps(side), tight.steps(side), 0)
  require has_headroom(tight.steps(side)), has_headroom(parent.steps(side))
  claim is_pushed_out(tight.steps(side), filled.steps(side)) and has_headroom(filled.steps(side))
  claim is_beyond(parent.steps(side), filled.steps(side), 0)
}

proof fn filling_keeps_stacks(
  before: [Shape],
  list: [Entry],
  fragments: [Fragment],
  difference: Difference,
  filled: Shape,
  at: Int,
) {
  spec heir = difference.heir

  require listing.is_tree(list), are_all_stacked(before, list, fragments), before.size == list.size
  require heirs.can_inherit(list, at, heir),
    heirs.is_filled(before[heir], filled, before[at], difference.columns)
  require every item: Item {
    if item.is_in(list, at) and item != :node(heir) {
      difference.has_item(item, before, list, fragments)
    }
  }

  spec after = before.with_item_at(heir, filled)
  claim are_all_stacked(after, list, fragments)

  prove every node in 0..list.size, upper: Item, lower: Item {
    if shape.are_in_turn(list, node, upper, lower) {
      shape.are_stacked(after, fragments, upper, lower, shape.margin_between(list, upper, lower))
    }
  } by {
    margin = shape.margin_between(list, upper, lower)
    prove shape.are_stacked(before, fragments, upper, lower, margin)
    if upper == :node(heir) {
      prove difference.has_item(lower, before, list, fragments)
        and margin == lower.entry(list).margin
    } else if lower == :node(heir) {
      prove difference.has_item(upper, before, list, fragments)
        and margin == upper.entry(list).margin
    }

    prove every x: Int, near: Int {
      if x - margin <= near <= x + margin {
        not are_within(
          shape.item_reach(after, fragments, upper, :bottom, x),
          shape.item_reach(after, fragments, lower, :top, near),
          margin,
        )
      }
    }
  }
}
