// The terms in which the backlog's rules are stated.
part of backlog

// The rules that an item has to keep whatever the others are.
pub spec fn is_valid_item(item: Item) -> Bool {
  has_valid_records(item) and not (item.under_way and item.finished_on is not none)
}

// A finished item needs only finished items, and one under way only those or others under way.
pub spec fn keeps_work_order(item: Item, other: Item) -> Bool {
  if item.needs.has(other.id) {
    (if item.finished_on is not none { other.finished_on is not none })
      and if item.under_way { other.finished_on is not none or other.under_way }
  }
}

// Whether an item can go below these without breaking a rule of the backlog.
pub spec fn can_follow(item: Item, above: [Item]) -> Bool {
  is_valid_item(item)
    and (every other in above { other.id != item.id and keeps_work_order(item, other) })
    and (if item.under_way {
      every other in above { not other.is_queued() }
    })
    and every need in item.needs {
      any other in above { other.id == need }
    }
}

pub spec fn is_valid_edit(item: Item, items: [Item]) -> Bool {
  is_valid_item(item)
    and not item.needs.has(item.id)
    and (every need in item.needs {
      any other in items { other.id == need }
    })
    and every other in items {
      other.id == item.id or (keeps_work_order(item, other) and keeps_work_order(other, item))
    }
}

// Beginning, pausing and reopening can move an item, so they're left to `begin` and `requeue`.
pub fn can_stay_in_place(was: Item, item: Item) -> Bool {
  item.finished_on is not none or item.is_same_kind(was)
}

// Whether the item would need itself, by way of some of these well-ranked items.
pub spec fn makes_circle(item: Item, items: [Item]) -> Bool {
  any chain: List<Item> {
    are_needed(chain, item, items) and any each in chain { each.needs.has(item.id) }
  }
}

spec fn are_needed(lifted: [Item], item: Item, below: [Item]) -> Bool {
  every each in lifted { below.has(each) and is_needed_by(each, item, lifted) }
}

pub spec fn unfinished(items: [Item]) -> [Item] { items.filter(item => item.finished_on is none) }

// The days that were spent during a period, in hundredths of a day.
pub spec fn spent(backlog: Backlog, period: Period, specialty: Specialty) -> Int {
  backlog.items.sum(item => charged(item, period.first_day, period.last_day, specialty))
    + recorded(backlog.spent_on_deleted, period.first_day, period.last_day, specialty)
}
