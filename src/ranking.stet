// The order of the backlog, from the most important item down.
import ./item { Id, Item }

// No item is listed twice, and none ranks above something that it depends on.
pub spec fn is_well_ranked(items: [Item]) -> Bool {
  (every item in items { not item.needs.has(item.id) }) and every low in 0..items.size {
    every high in 0..low { may_rank_above(items[high], items[low]) }
  }
}

pub spec fn may_rank_above(high: Item, low: Item) -> Bool {
  high.id != low.id and not high.needs.has(low.id)
}

// Items under way rank above all other unfinished items.
pub spec fn has_under_way_first(items: [Item]) -> Bool {
  opaque
  every low in 0..items.size {
    every high in 0..low { not (items[high].is_queued() and items[low].under_way) }
  }
}

// Two rankings can be joined, if no queued item comes before work under way across the join.
pub proof fn joining_keeps_under_way_first(above: [Item], middle: [Item], below: [Item]) {
  require has_under_way_first(above) and has_under_way_first(below)
  require (every item in above + middle { not item.is_queued() })
    or every item in middle + below { not item.under_way }
  claim has_under_way_first(above + middle + below)
}

// `after` is `before` with the item at `from` moved as far as `to`, taking `carried` along.
pub spec fn is_move(before: [Item], from: Int, to: Int, after: [Item], carried: [Item]) -> Bool {
  if 0 <= to <= from < before.size {
    is_lift(before[..to], before[to..from], before[from], before[from + 1..], after, carried)
  } else {
    0 <= from < to < before.size
      and is_lowering(
        before[..from],
        before[from],
        before[from + 1..to + 1],
        before[to + 1..],
        after,
        carried,
      )
  }
}

// Of the items in its way, a lifted item carries those that it or another carried item needs, and
// passes the rest. Both groups keep their order, and nothing above or below them moves.
pub spec fn is_lift(
  above: [Item],
  in_way: [Item],
  moved: Item,
  below: [Item],
  after: [Item],
  carried: [Item],
) -> Bool {
  carried == in_way.filter(item => is_needed_by(item, moved, carried))
    and after
      == above
        + carried
        + [moved]
        + in_way.filter(item => not is_needed_by(item, moved, carried))
        + below
}

pub spec fn is_needed_by(item: Item, moved: Item, carried: [Item]) -> Bool {
  moved.needs.has(item.id) or any other in carried { other.needs.has(item.id) }
}

// The same for a lowered item, which carries those that need it or another carried item.
pub spec fn is_lowering(
  above: [Item],
  moved: Item,
  in_way: [Item],
  below: [Item],
  after: [Item],
  carried: [Item],
) -> Bool {
  carried == in_way.filter(item => needs_any_of(item, moved, carried))
    and after
      == above
        + in_way.filter(item => not needs_any_of(item, moved, carried))
        + [moved]
        + carried
        + below
}

pub spec fn needs_any_of(item: Item, moved: Item, carried: [Item]) -> Bool {
  item.needs.has(moved.id) or any other in carried { item.needs.has(other.id) }
}

// Lifts the item at `from` above everything from `to` down. Those of its prerequisites that it
// would have passed go with it, and so do theirs. Returns the items that went up, itself included.
pub fn lift(edit items: List<Item>, from: Size, to: Size) -> Set<Id> {
  require to <= from < items.size
  proved require is_well_ranked(items)
  spec span = (old items)[to..from + 1]

  claim is_well_ranked(items)
  claim is_permutation(items, old items)
  claim if has_under_way_first(old items) and (old items)[from].is_same_kind((old items)[to]) {
    has_under_way_first(items)
  }

  claim is_last_and_prerequisites(result, span)
  claim items
    == (old items)[..to]
      + span.filter(item => result.has(item.id))
      + span.filter(item => not result.has(item.id))
      + (old items)[from + 1..]

  lifted = last_and_prerequisites(items[to..from + 1])
  proof regrouping_keeps_under_way_first(items, to, from + 1, lifted)
  items = items[..to] + partition(items[to..from + 1], lifted) + items[from + 1..]
  lifted
}

// Of these items, `ids` has the last, those that it needs, those that they need, and no other.
pub spec fn is_last_and_prerequisites(ids: Set<Id>, items: [Item]) -> Bool {
  every at in 0..items.size {
    ids.has(items[at].id)
      == (at == items.size - 1 or any low in at + 1..items.size {
        ids.has(items[low].id) and items[low].needs.has(items[at].id)
      })
  }
}

// Restates what `lift` claims of its span in the terms of `is_lift`.
pub proof fn lift_carries_prerequisites(
  span: [Item],
  in_way: [Item],
  moved: Item,
  lifted: Set<Id>,
) {
  require span == in_way + [moved]
  require is_well_ranked(in_way) and is_last_and_prerequisites(lifted, span)

  spec carried = in_way.filter(item => lifted.has(item.id))

  claim carried == in_way.filter(item => is_needed_by(item, moved, carried))
  claim span.filter(item => lifted.has(item.id)) == carried + [moved]
  claim span.filter(item => not lifted.has(item.id))
    == in_way.filter(item => not is_needed_by(item, moved, carried))

  prove every item in in_way {
    if lifted.has(item.id) { is_needed_by(item, moved, carried) }
  }

  prove every item in in_way {
    if is_needed_by(item, moved, carried) { lifted.has(item.id) }
  }
}

// Those of these items that another needs, directly or not, in rank order.
pub fn prerequisites_among(items: [Item], item: Item) -> List<Item> {
  proved require is_well_ranked(items) and every other in items { other.id != item.id }
  claim result == items.filter(other => is_needed_by(other, item, result))

  needed = last_and_prerequisites(items + [item])
  proof lift_carries_prerequisites(items + [item], items, item, needed)
  items.filter(other => needed.has(other.id))
}

pub fn last_and_prerequisites(items: [Item]) -> Set<Id> {
  proved require every low in 0..items.size {
    every high in 0..low { items[high].id != items[low].id }
  }

  claim is_last_and_prerequisites(result, items)

  var found = Set<Id>(), needed = Set<Id>()
  for at, item in reverse items {
    invariant is_last_and_prerequisites(found, items[at..])
    invariant every high in 0..at { not found.has(items[high].id) }
    invariant every id: Id {
      needed.has(id)
        == any low in at..items.size { found.has(items[low].id) and items[low].needs.has(id) }
    }

    if at == items.size - 1 or needed.has(item.id) {
      found.add(item.id)
      needed.extend(item.needs)
    }
  }

  found
}

// Lowers the item at `from` below everything down to `to`. Those of its dependents that it would
// have passed go with it, and so do theirs. Returns the items that it passed.
pub fn lower(edit items: List<Item>, from: Size, to: Size) -> Set<Id> {
  require from <= to < items.size
  proved require is_well_ranked(items)
  spec span = (old items)[from..to + 1]

  claim is_well_ranked(items)
  claim is_permutation(items, old items)
  claim if has_under_way_first(old items) and (old items)[from].is_same_kind((old items)[to]) {
    has_under_way_first(items)
  }

  claim is_independent_of_first(result, span)
  claim items
    == (old items)[..from]
      + span.filter(item => result.has(item.id))
      + span.filter(item => not result.has(item.id))
      + (old items)[to + 1..]

  passed = independent_of_first(items[from..to + 1])
  proof regrouping_keeps_under_way_first(items, from, to + 1, passed)
  items = items[..from] + partition(items[from..to + 1], passed) + items[to + 1..]
  passed
}

// Of these items, `ids` has all but the first, those that need it, and those that need them.
pub spec fn is_independent_of_first(ids: Set<Id>, items: [Item]) -> Bool {
  every at in 0..items.size {
    ids.has(items[at].id)
      == (at > 0 and every high in 0..at {
        ids.has(items[high].id) or not items[at].needs.has(items[high].id)
      })
  }
}

// Restates what `lower` claims of its span in the terms of `is_lowering`.
pub proof fn lowering_carries_dependents(
  span: [Item],
  moved: Item,
  in_way: [Item],
  passed: Set<Id>,
) {
  require span == [moved] + in_way
  require is_well_ranked(span) and is_independent_of_first(passed, span)

  spec carried = in_way.filter(item => not passed.has(item.id))

  claim carried == in_way.filter(item => needs_any_of(item, moved, carried))
  claim span.filter(item => not passed.has(item.id)) == [moved] + carried
  claim span.filter(item => passed.has(item.id))
    == in_way.filter(item => not needs_any_of(item, moved, carried))

  prove every item in in_way {
    if not passed.has(item.id) { needs_any_of(item, moved, carried) }
  }

  prove every item in in_way {
    if needs_any_of(item, moved, carried) { not passed.has(item.id) }
  }
}

pub fn independent_of_first(items: [Item]) -> Set<Id> {
  proved require is_well_ranked(items)
  claim is_independent_of_first(result, items)

  var found = Set<Id>(), dependent = Set<Id>()
  for at, item in items {
    invariant is_independent_of_first(found, items[..at])
    invariant every low in at..items.size { not found.has(items[low].id) }
    invariant every id: Id {
      dependent.has(id) == any high in 0..at { items[high].id == id and not found.has(id) }
    }

    if at == 0 or item.needs.any(need => dependent.has(need)) {
      dependent.add(item.id)
    } else {
      found.add(item.id)
    }
  }

  found
}

// Puts the items in `first` above the others. Both groups keep their order.
pub fn partition(items: [Item], first: Set<Id>) -> List<Item> {
  proved require is_well_ranked(items)
  proved require every low in 0..items.size {
    every high in 0..low {
      if first.has(items[low].id) and items[low].needs.has(items[high].id) {
        first.has(items[high].id)
      }
    }
  }

  claim is_well_ranked(result)
  claim is_permutation(result, items)
  claim result
    == items.filter(item => first.has(item.id)) + items.filter(item => not first.has(item.id))

  var above = List<Item>(), below = List<Item>()
  for at, item in items {
    invariant above == items[..at].filter(each => first.has(each.id))
    invariant below == items[..at].filter(each => not first.has(each.id))
    invariant is_well_ranked(above + below)
    invariant is_permutation(above + below, items[..at])

    if first.has(item.id) { above.push(item) } else { below.push(item) }
  }

  above + below
}

// A partition of these positions is harmless unless it lifts a queued item and lowers one that's
// under way.
pub proof fn regrouping_keeps_under_way_first(items: [Item], from: Int, to: Int, first: Set<Id>) {
  require 0 <= from <= to <= items.size

  spec span = items[from..to]
  spec up = span.filter(item => first.has(item.id))
  spec down = span.filter(item => not first.has(item.id))

  claim if has_under_way_first(items)
      and ((every item in up { not item.is_queued() })
        or every item in down { not item.under_way }) {
    has_under_way_first(items[..from] + up + down + items[to..])
  }

  if has_under_way_first(items) {
    prove has_under_way_first(span)
    prove has_under_way_first(up) and has_under_way_first(down)
  }
}

// Finished items keep their place, so that one that's reopened returns to it, but they have no
// rank.
pub fn unfinished(items: [Item]) -> List<Item> {
  proved require is_well_ranked(items)
  claim is_well_ranked(result)

  items.filter(item => item.finished_on is none)
}
