part of simplify

// Whether an edge has the same columns as before, and hasn't moved inward.
spec fn is_pushed_out(before: [Step], after: [Step]) -> Bool {
  every x: Int {
    is_at_least(reach_at(after, x), reach_at(before, x))
      and (reach_at(after, x) is none) == (reach_at(before, x) is none)
  }
}

// Whether an edge has only moved where that doesn't take it past an edge that faces it.
spec fn stops_short(before: [Step], after: [Step], facing: [Step]) -> Bool {
  every x: Int {
    reach_at(after, x) == reach_at(before, x)
      or not shape.do_cross(reach_at(after, x), reach_at(facing, x))
  }
}

// Whether nothing has changed, except that one edge of one shape has been pushed out.
spec fn is_smoothed(before: [Shape], after: [Shape], child: Int, side: Side) -> Bool {
  0 <= child < before.size
    and after.size == before.size
    and (every at in 0..before.size { at == child or identical(after[at], before[at]) })
    and after[child].slivers == before[child].slivers
    and after[child].steps(side.opposite()) == before[child].steps(side.opposite())
    and is_pushed_out(before[child].steps(side), after[child].steps(side))
}

proof fn child_is_inside(
  shapes: [Shape],
  list: [Entry],
  fragments: [Fragment],
  at: Int,
  child: Int,
  side: Side,
) {
  require listing.is_tree(list),
    hold_their_spans(shapes, list, fragments),
    Item.node(child).is_in(list, at)
  claim list[at].padding >= 0
  claim at == 0 or is_beyond(shapes[at].steps(side), shapes[child].steps(side), list[at].padding)

  if at > 0 {
    prove listing.fits_parent(list, at)
    unfold shape.holds_span(shapes[at], shapes, list, fragments, at)
    unfold shapes[at].holds_item(:node(child), list[at].padding, shapes, fragments)
  }
}

proof fn smoothing_keeps_spans(
  before: [Shape],
  after: [Shape],
  list: [Entry],
  fragments: [Fragment],
  at: Int,
  child: Int,
  side: Side,
) {
  require hold_their_spans(before, list, fragments),
    is_child(list, child, at),
    is_smoothed(before, after, child, side)
  require at == 0 or is_beyond(before[at].steps(side), after[child].steps(side), list[at].padding)
  claim hold_their_spans(after, list, fragments)

  prove before[child].is_solid()
  prove after[child].is_solid() and before[child].grows_to(after[child]) by { cases side }
  prove every other in 1..after.size {
    shape.holds_span(after[other], after, list, fragments, other)
  } by {
    unfold shape.holds_span(before[other], before, list, fragments, other)
    prove every item: Item {
      if item.is_in(list, other) {
        after[other].holds_item(item, list[other].padding, after, fragments)
      }
    } by {
      shape.growing_keeps_item(
        before[other],
        after[other],
        item,
        list[other].padding,
        before,
        fragments,
      )
      unfold after[other].holds_item(item, list[other].padding, before, fragments)
      unfold after[other].holds_item(item, list[other].padding, after, fragments)
    }

    unfold shape.holds_span(after[other], after, list, fragments, other)
  }
}
