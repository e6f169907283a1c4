// The order of the backlog, from the most important item down.
import ./item { Id, Item }

// No item is listed twice, and none ranks above something that it depends on.
pub spec fn is_well_ranked(items: [Item]) -> Bool {
  (every item in items { not item.needs.has(item.id) }) and every low in 0..items.size {
    every high in 0..low { may_rank_above(items[high], items[low]) }
  }
}

pub spec fn may_rank_above(high: Item, low: Item) -> Bool {
  high.id != low.id and not high.needs.has(low.id)
}

// Lifts the item at `from` above everything from `to` down. Those of its prerequisites that it
// would have passed go with it, and so do theirs. Returns the items that went up, itself included.
pub fn lift(edit items: List<Item>, from: Size, to: Size) -> Set<Id> {
  require to <= from < items.size
  proved require is_well_ranked(items)
  spec span = (old items)[to..from + 1]

  claim is_well_ranked(items)
  claim is_permutation(items, old items)
  claim is_last_and_prerequisites(result, span)
  claim items
    == (old items)[..to]
      + span.filter(item => result.has(item.id))
      + span.filter(item => not result.has(item.id))
      + (old items)[from + 1..]

  lifted = last_and_prerequisites(items[to..from + 1])
  items = items[..to] + partition(items[to..from + 1], lifted) + items[from + 1..]
  lifted
}

// Of these items, `ids` has the last, those that it needs, those that they need, and no other.
pub spec fn is_last_and_prerequisites(ids: Set<Id>, items: [Item]) -> Bool {
  every at in 0..items.size {
    ids.has(items[at].id)
      == (at == items.size - 1 or any low in at + 1..items.size {
        ids.has(items[low].id) and items[low].needs.has(items[at].id)
      })
  }
}

fn last_and_prerequisites(items: [Item]) -> Set<Id> {
  proved require is_well_ranked(items)
  claim is_last_and_prerequisites(result, items)

  var found = Set<Id>(), needed = Set<Id>()
  for at, item in reverse items {
    invariant is_last_and_prerequisites(found, items[at..])
    invariant every high in 0..at { not found.has(items[high].id) }
    invariant every id: Id {
      needed.has(id)
        == any low in at..items.size { found.has(items[low].id) and items[low].needs.has(id) }
    }

    if at == items.size - 1 or needed.has(item.id) {
      found.add(item.id)
      needed.extend(item.needs)
    }
  }

  found
}

// Lowers the item at `from` below everything down to `to`. Those of its dependents that it would
// have passed go with it, and so do theirs. Returns the items that it passed.
pub fn lower(edit items: List<Item>, from: Size, to: Size) -> Set<Id> {
  require from <= to < items.size
  proved require is_well_ranked(items)
  spec span = (old items)[from..to + 1]

  claim is_well_ranked(items)
  claim is_permutation(items, old items)
  claim is_independent_of_first(result, span)
  claim items
    == (old items)[..from]
      + span.filter(item => result.has(item.id))
      + span.filter(item => not result.has(item.id))
      + (old items)[to + 1..]

  passed = independent_of_first(items[from..to + 1])
  items = items[..from] + partition(items[from..to + 1], passed) + items[to + 1..]
  passed
}

// Of these items, `ids` has all but the first, those that need it, and those that need them.
pub spec fn is_independent_of_first(ids: Set<Id>, items: [Item]) -> Bool {
  every at in 0..items.size {
    ids.has(items[at].id)
      == (at > 0 and every high in 0..at {
        ids.has(items[high].id) or not items[at].needs.has(items[high].id)
      })
  }
}

fn independent_of_first(items: [Item]) -> Set<Id> {
  proved require is_well_ranked(items)
  claim is_independent_of_first(result, items)

  var found = Set<Id>(), dependent = Set<Id>()
  for at, item in items {
    invariant is_independent_of_first(found, items[..at])
    invariant every low in at..items.size { not found.has(items[low].id) }
    invariant every id: Id {
      dependent.has(id) == any high in 0..at { items[high].id == id and not found.has(id) }
    }

    if at == 0 or item.needs.any(need => dependent.has(need)) {
      dependent.add(item.id)
    } else {
      found.add(item.id)
    }
  }

  found
}

// Puts the items in `first` above the others. Both groups keep their order.
fn partition(items: [Item], first: Set<Id>) -> List<Item> {
  proved require is_well_ranked(items)
  proved require every low in 0..items.size {
    every high in 0..low {
      if first.has(items[low].id) and items[low].needs.has(items[high].id) {
        first.has(items[high].id)
      }
    }
  }

  claim is_well_ranked(result)
  claim is_permutation(result, items)
  claim result
    == items.filter(item => first.has(item.id)) + items.filter(item => not first.has(item.id))

  var above = List<Item>(), below = List<Item>()
  for at, item in items {
    invariant above == items[..at].filter(each => first.has(each.id))
    invariant below == items[..at].filter(each => not first.has(each.id))
    invariant is_well_ranked(above + below)
    invariant is_permutation(above + below, items[..at])

    if first.has(item.id) { above.push(item) } else { below.push(item) }
  }

  above + below
}

// Finished items keep their place, so that one that's reopened returns to it, but they have no
// rank.
pub fn unfinished(items: [Item]) -> List<Item> {
  proved require is_well_ranked(items)
  claim is_well_ranked(result)

  items.filter(item => item.finished_on is none)
}
