// The order of the backlog, from the most important item down.
import ./item { Item }

// No item is listed twice, and none ranks above something that it depends on.
pub spec fn is_well_ranked(items: [Item]) -> Bool {
  (every item in items { not item.needs.has(item.id) }) and every low in 0..items.size {
    every high in 0..low { may_rank_above(items[high], items[low]) }
  }
}

pub spec fn may_rank_above(high: Item, low: Item) -> Bool {
  high.id != low.id and not high.needs.has(low.id)
}
