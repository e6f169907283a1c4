// Why a trial gives the same period as a whole plan.
part of trial

spec fn are_ranks_of(ranks: Map<Id, Size>, items: [Item]) -> Bool {
  (every rank, item in items { ranks.get(item.id) == rank })
    and every id, rank in ranks { rank < items.size and items[rank].id == id }
}

spec fn is_first_open(first: Int, item: Item, supply: Supply) -> Bool {
  every at, period in supply.periods { (at >= first) == plan.is_open(period, item, supply.today) }
}

spec fn describes(entry: Entry, item: Item, above: [Item], supply: Supply) -> Bool {
  entry.left == item.days_left()
    and (if entry.smaller is some(rank) {
      rank < above.size and above[rank].days_left().fits_in(item.days_left())
    })
    and is_first_open(entry.first_open, item, supply)
    and (every need in entry.needs { need < above.size and item.needs.has(above[need].id) })
    and every rank, other in above {
      if item.needs.has(other.id) {
        any need in entry.needs { need == rank }
      }
    }
}

// `periods` goes by the ranks in `items`, and says where each of these placements is.
spec fn are_periods_of(periods: [Size], done: [Placement], items: [Item], supply: Supply) -> Bool {
  periods.size <= items.size and every each in done {
    any rank in 0..periods.size {
      each.item == items[rank] and position(each.slot, supply) == periods[rank]
    }
  }
}

spec fn fits_at(entry: Entry, periods: [Size], room: [Effort], at: Int) -> Bool {
  entry.first_open <= at < room.size
    and entry.left.fits_in(room[at])
    and every need in entry.needs { need < periods.size and periods[need] <= at }
}

spec fn is_first_fit(entry: Entry, periods: [Size], room: [Effort], at: Int) -> Bool {
  (at == room.size or fits_at(entry, periods, room, at))
    and every earlier in 0..at { not fits_at(entry, periods, room, earlier) }
}

spec fn has_no_room(room: [Effort], from: Int, to: Int, work: Effort) -> Bool {
  every at, days in room {
    if from <= at < to { not work.fits_in(days) }
  }
}

spec fn found_no_room(firsts: [Size], periods: [Size], room: [Effort], items: [Item]) -> Bool {
  firsts.size == periods.size and periods.size <= items.size and every rank, first in firsts {
    has_no_room(room, first, periods[rank], items[rank].days_left())
  }
}

proof fn room_only_shrinks(
  firsts: [Size],
  periods: [Size],
  first: Size,
  at: Size,
  before: [Effort],
  after: [Effort],
  items: [Item],
) {
  require found_no_room(firsts, periods, before, items) and periods.size < items.size
  require has_no_room(before, first, at, items[periods.size].days_left())
  require after.size == before.size and every p, days in after { days.fits_in(before[p]) }
  claim found_no_room(firsts + [first], periods + [at], after, items)
}

spec fn slot_at(at: Size, supply: Supply) -> Slot {
  if at < supply.periods.size { :period(at) } else { :no_room }
}

proof fn first_fit_is_earliest(
  entry: Entry,
  items: [Item],
  periods: [Size],
  room: [Effort],
  done: [Placement],
  supply: Supply,
  at: Size,
) {
  require periods.size < items.size and ranking.is_well_ranked(items)

  spec item = items[periods.size]

  require describes(entry, item, items[..periods.size], supply)
  require plan.is_room_left(room, done, supply) and are_periods_of(periods, done, items, supply)
  require every need in entry.needs {
    any each in done { each.item == items[need] }
  }

  require is_first_fit(entry, periods, room, at)

  claim plan.is_earliest(item, slot_at(at, supply), done, supply)
}

proof fn plan_grows(done: [Placement], next: Placement, room: [Effort], supply: Supply) {
  require is_plan(done, supply) and plan.is_room_left(room, done, supply)
  require plan.is_earliest(next.item, next.slot, done, supply)
  claim is_plan(done + [next], supply)
  claim if next.slot is :period(at) {
    plan.is_room_left(
      room.with_item_at(at, room[at].less(next.item.days_left())),
      done + [next],
      supply,
    )
  } else {
    plan.is_room_left(room, done + [next], supply)
  }
}

// They may differ in why an item is left out.
pub spec fn are_alike(a: [Placement], b: [Placement]) -> Bool {
  a.size == b.size and every rank in 0..a.size {
    a[rank].item == b[rank].item and is_same_period(a[rank].slot, b[rank].slot)
  }
}

proof fn same_choices(a: [Placement], b: [Placement], item: Item, at: Int, supply: Supply) {
  require are_alike(a, b) and plan.could_go(item, at, a, supply)
  claim plan.could_go(item, at, b, supply)
}

pub proof fn plans_agree(
  a: [Placement],
  b: [Placement],
  items: [Item],
  supply: Supply,
  count: Int,
) {
  require begins_with(a, items, supply) and begins_with(b, items, supply)
  require 0 <= count <= items.size
  claim are_alike(a[..count], b[..count])

  if count > 0 {
    last = count - 1
    plans_agree(a, b, items, supply, last)
    if a[last].slot is :period(at) { same_choices(a[..last], b[..last], items[last], at, supply) }
    if b[last].slot is :period(at) { same_choices(b[..last], a[..last], items[last], at, supply) }
  }
}

proof fn one_plan_decides(done: [Placement], items: [Item], supply: Supply, period: Size?) {
  require begins_with(done, items, supply) and is_in(done[items.size - 1].slot, period)
  claim ends_in(items, supply, period)

  prove every whole: List<Placement> {
    if begins_with(whole, items, supply) { is_in(whole[items.size - 1].slot, period) }
  } by {
    if begins_with(whole, items, supply) { plans_agree(done, whole, items, supply, items.size) }
  }
}
