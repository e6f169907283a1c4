// Everything that the product lead has entered, and the changes that she can make to it. A spec
// function that says what one change does is just below that change.
part backlog/refusals, backlog/rules, proofs/backlog

import time { Date }
import ./calendar { Calendar, Period }
import ./effort { Effort, Specialty }
import ./item {
  Id, Item, Record, are_halves, charged, has_valid_records, is_too_small, recorded, remaining,
  worked,
}
import ./ranking { has_under_way_first, is_needed_by, is_well_ranked }

pub type ItemCount = Int where it >= 0

pub type Backlog {
  pub readonly items: List<Item> = [],
  pub readonly calendar: Calendar,
  // The highest number that an item has ever had, or 0.
  pub readonly last_id: ItemCount = 0,
  // The days that were spent on items that have since been deleted. A day may be here many times.
  pub readonly spent_on_deleted: List<Record> = [],
}
  // An item never ranks above something it depends on.
  claim is_well_ranked(@items)
  claim has_under_way_first(@items)
  // Everything that an item depends on is in the backlog.
  claim every item in @items {
    every need in item.needs {
      any other in @items { other.id == need }
    }
  }
  // No item is further along than something that it depends on.
  claim every item in @items {
    every other in @items { keeps_work_order(item, other) }
  }
  claim every item in @items { is_valid_item(item) }
  // The next item's number is one that no item has ever had, not even a deleted one.
  claim every item in @items { Int(item.id) <= @last_id }
  claim every method { @last_id >= old @last_id }
  // Each change leaves these as they were, unless it's named here.
  claim every method except [append, split, retire_ids] { @last_id == old @last_id }
  claim every method except [set_period, remove_last_period] { @calendar == old @calendar }
  claim every method except [remove] { @spent_on_deleted == old @spent_on_deleted }
  // Days that were spent stay spent, on their dates. Only entering, editing or reopening an item
  // can change them.
  claim every method except [append, update, put, requeue] {
    every period: Period, specialty: Specialty {
      spent(self, period, specialty) == spent(old self, period, specialty)
    }
  }

pub fn Backlog.new(
  take calendar: Calendar,
  last_id: ItemCount = 0,
  take spent_on_deleted: List<Record> = [],
) -> Backlog {
  Backlog { calendar, last_id, spent_on_deleted }
}

pub fn Backlog.position(self, id: Id) -> Size? { @items.find_where(item => item.id == id) }

pub fn Backlog.find(self, id: Id) -> Size { @position(id) else fail Refusal.unknown(id) }

pub fn Backlog.next_id(self) -> Id {
  claim if @last_id < Int.max_value() { succeeds and Int(result) > @last_id } else { fails }

  Id(@last_id.checked_add(1) else fail Refusal.out_of_ids)
}

// Keeps every number up to this one from being given to a new item.
pub fn Backlog.retire_ids(edit self, last_id: ItemCount) { @last_id = max(@last_id, last_id) }

// Puts an item at the bottom of the ranking.
pub fn Backlog.append(edit self, take item: Item) {
  claim succeeds == can_follow(old item, old @items)
  claim if succeeds {
    @items == old @items + [old item] and @last_id == max(old @last_id, Int(old item.id))
  } else {
    self == old self
  }

  check_item(item)
  if @position(item.id) is not none { fail Refusal.id_taken(item.id) }
  for need in item.needs {
    at = @position(need) else fail Refusal.not_above(item.id, need)
    check_work_order(item, @items[at])
  }

  if item.under_way and @items.first_where(other => other.is_queued()) is some(queued) {
    fail Refusal.below_queued(item.id, queued.id)
  }

  @last_id = max(@last_id, Int(item.id))
  @items.push(item)
}

pub fn Backlog.remove(edit self, id: Id) {
  claim succeeds
    == ((any item in old @items { item.id == id })
      and every item in old @items { not item.needs.has(id) })
  claim if succeeds {
    @items == (old @items).filter(item => item.id != id)
  } else {
    self == old self
  }

  if @items.first_where(other => other.needs.has(id)) is some(dependent) {
    fail Refusal.still_needed(id, dependent.id)
  }

  item = @items.remove(@find(id))
  @spent_on_deleted += item.spent_days()
}

// Moves the item at `from` up or down, past everything as far as `to`. Returns the other items that
// had to go with it, in rank order: prerequisites on the way up, and dependents on the way down.
pub fn Backlog.move(edit self, from: Size, to: Size) -> List<Item> {
  require from < @items.size and to < @items.size and @items[from].is_same_kind(@items[to])
  claim is_permutation(@items, old @items)
  claim ranking.is_move(old @items, from, to, @items, result)
  claim every item in result { item.id != (old @items)[from].id }

  spec before = @items
  if to <= from {
    span = copy @items[to..from]
    lifted = ranking.lift(edit @items, from, to)
    proof lift_is_move(before, from, to, lifted, @items)
    span.filter(item => lifted.has(item.id))
  } else {
    span = copy @items[from + 1..to + 1]
    passed = ranking.lower(edit @items, from, to)
    proof lowering_is_move(before, from, to, passed, @items)
    span.filter(item => not passed.has(item.id))
  }
}

// Replaces the item that has the same id. New prerequisites that rank below it are lifted to just
// above it. Returns the items that were lifted. If it's refused, nothing changes.
pub fn Backlog.update(edit self, item: Item) -> List<Item> {
  proved require every other in @items { other.id != item.id or can_stay_in_place(other, item) }
  claim if succeeds { is_update(old @items, item, @items, result) } else { self == old self }

  // It's refused only for an unknown item, its records, the order of work or a circle.
  claim if fails {
    (every other in @items { other.id != item.id })
      or not is_valid_edit(item, @items)
      or makes_circle(item, @items)
  }

  @check_edit(item)
  start = @find(item.id)
  lifted = @lift_needs(start, item)
  @put(start + lifted.size, item)
  lifted
}

// `item` has replaced the one with its id, as if it had been lifted there from the bottom. So it
// has carried just those below that it needs, directly or not, and both groups keep their order.
pub spec fn is_update(before: [Item], item: Item, after: [Item], lifted: [Item]) -> Bool {
  any at in 0..before.size { is_update_at(at, before, item, after, lifted) }
}

spec fn is_update_at(at: Int, before: [Item], item: Item, after: [Item], lifted: [Item]) -> Bool {
  0 <= at < before.size
    and before[at].id == item.id
    and ranking.is_lift(before[..at], before[at + 1..], item, [], after, lifted)
}

// Puts the item under way, just below the others that are. Of its prerequisites, only finished ones
// can be in its way, and they keep their places above it.
pub fn Backlog.begin(edit self, at: Size) {
  require at < @items.size and @items[at].is_queued()
  spec first = old @items
  spec begun = Item { ..first[at], under_way: true }

  claim fails == any other in first { begun.needs.has(other.id) and other.is_queued() }
  claim if succeeds {
    is_just_below_under_way(begun, first, @items)
      and is_permutation(@items, first.with_item_at(at, begun))
  } else {
    self == old self
  }

  item = Item { ..@items[at], under_way: true }
  @check_edit(item)
  to = @items.find_where(other => other.is_queued()) else panic("the item itself is queued")
  carried = @move(at, to)
  prove carried == first[to..at].filter(other => is_needed_by(other, item, carried))
  proof no_need_is_queued(item, first[to..at], carried)
  proof begun_is_in_place(
    first,
    to,
    at,
    item,
    carried,
    @items.with_item_at(to + carried.size, item),
  )
  @put(to + carried.size, item)
}

// Of the unfinished items, the others that are under way come first, then `item`, and then the
// rest. Both groups keep their order.
pub spec fn is_just_below_under_way(item: Item, before: [Item], after: [Item]) -> Bool {
  unfinished(after) == others_under_way(before, item) + [item] + others_queued(before, item)
}

spec fn others_under_way(items: [Item], item: Item) -> [Item] {
  items.filter(other => other.under_way and other.id != item.id)
}

spec fn others_queued(items: [Item], item: Item) -> [Item] {
  items.filter(other => other.is_queued() and other.id != item.id)
}

// Pauses or reopens the item. It stays in its place, unless there's work under way below that.
pub fn Backlog.requeue(edit self, at: Size) {
  require at < @items.size
  spec first = old @items
  spec queued = Item { ..first[at], under_way: false, finished_on: none }

  claim fails == any other in first { other.needs.has(queued.id) and not other.is_queued() }
  claim if succeeds {
    (any to in at..first.size {
      (to == at or first[to].under_way)
        and @items == first[..at] + first[at + 1..to + 1] + [queued] + first[to + 1..]
    })
  } else {
    self == old self
  }

  item = Item { ..@items[at], under_way: false, finished_on: none }
  @check_edit(item)
  to = max(at, @items.find_last_where(other => other.under_way) else at)
  @items = @items[..at] + @items[at + 1..to + 1] + [item] + @items[to + 1..]
}

// Puts the item's two halves in its place, and returns the number of the first, which is new.
pub fn Backlog.split(edit self, at: Size) -> Id {
  require at < @items.size and @items[at].finished_on is none
  spec before = old @items

  claim fails == (is_too_small(before[at]) or old @last_id == Int.max_value())
  claim if succeeds {
    is_split(before, at, @items)
      and @items[at].id == result
      and @last_id == old @last_id + 1
      and Int(result) == @last_id
  } else {
    self == old self
  }

  // No work is lost or invented, and neither half is left with none.
  claim if succeeds {
    (every specialty: Specialty {
      remaining(@items[at], specialty) + remaining(@items[at + 1], specialty)
        == remaining(before[at], specialty)
    })
      and any specialty: Specialty {
        0 < remaining(@items[at], specialty) <= remaining(@items[at + 1], specialty)
      }
  }

  id = @next_id()
  (first, second) = @items[at].halves(id) else fail Refusal.too_small(@items[at].id)
  @last_id = Int(id)
  @items[at] = second
  @items.insert(at, first)
  id
}

// The halves have taken the place of the item at `at`, and the others are just as they were.
pub spec fn is_split(before: [Item], at: Int, after: [Item]) -> Bool {
  0 <= at < before.size
    and after.size == before.size + 1
    and are_halves(after[at], after[at + 1], before[at])
    and after == before[..at] + [after[at], after[at + 1]] + before[at + 1..]
}

pub fn Backlog.set_period(edit self, at: Size, first_day: Date, days: Effort) {
  @calendar.set_period(at, first_day, days)
}

pub fn Backlog.remove_last_period(edit self) { @calendar.remove_last() }

// `item` is the new version of the one at `start`. Lifts all that it needs from below, directly or
// not, to just above it, and returns them. A circle is refused.
fn Backlog.lift_needs(edit self, start: Size, item: Item) -> List<Item> {
  require start < @items.size and @items[start].id == item.id
  proved require is_valid_edit(item, @items) and can_stay_in_place(@items[start], item)
  spec first = old @items
  spec below = first[start + 1..]

  claim is_permutation(@items, first)
  claim if succeeds {
    result == below.filter(other => is_needed_by(other, item, result))
      and @items
        == first[..start]
          + result
          + [first[start]]
          + below.filter(other => not is_needed_by(other, item, result))
  } else {
    self == old self and makes_circle(item, first)
  }

  lifted = ranking.prerequisites_among(@items[start + 1..], item)
  if lifted.any(other => other.needs.has(item.id)) {
    proof circle_is_found(item, first, start, lifted)
    fail Refusal.circular(item.id, @need_that_depends_on(start, item))
  }

  ids = Set.of(lifted.map(other => other.id))
  prove not ids.has(item.id)
  proof filter_same(below, other => ids.has(other.id), other => is_needed_by(other, item, lifted))
  prove if not item.is_queued() {
    every other in lifted { not other.is_queued() }
  } by {
    no_need_is_queued(item, below, lifted)
  }

  prove first[start..].filter(other => ids.has(other.id)) == lifted
  prove first[start..].filter(other => not ids.has(other.id))
    == [first[start]] + below.filter(other => not is_needed_by(other, item, lifted))
  proof ranking.regrouping_keeps_under_way_first(first, start, first.size, ids)
  @items = @items[..start] + ranking.partition(@items[start..], ids)
  proof needs_stay_present(first, @items)
  lifted
}

fn Backlog.put(edit self, at: Size, take item: Item) {
  require at < @items.size and @items[at].id == item.id
  proved require is_valid_item(item) and has_under_way_first(@items.with_item_at(at, item))
  proved require every need in item.needs {
    any other in @items[..at] { other.id == need }
  }

  proved require every other in @items {
    other.id == item.id or (keeps_work_order(item, other) and keeps_work_order(other, item))
  }

  claim @items == (old @items).with_item_at(at, old item)

  @items[at] = item
}
