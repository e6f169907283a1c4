// Works out which period an item would go in at each rank, without making a plan for each. A lift
// changes nothing above the new rank, and the items that it passes can no longer affect the lifted
// one. So only that item and the prerequisites that it carries have to be poured again.
part proofs/trial

import ./effort { Effort, Specialty }
import ./item { Id, Item }
import ./plan { Placement, Slot, is_same_period }
import ./ranking
import ./supply { Supply }

// What's known of an item before any lift. The period after the last stands for none.
data Entry {
  left: Effort,
  // The first period that today's date and its own "not before" allow.
  first_open: Size,
  // The ranks of its prerequisites.
  needs: List<Size>,
  period: Size,
  is_lifted: Bool,
  // The rank of the nearest lifted item above it that's no larger in any specialty.
  smaller: Size?,
}

pub type Trial {
  pub readonly items: List<Item>,
  pub readonly supply: Supply,
  // The last item and its prerequisites.
  pub readonly lifted: Set<Id>,
  // The plan before any lift.
  placements: List<Placement>,
  entries: List<Entry>,
}
  claim ranking.is_well_ranked(@items) and is_in_date_order(@supply)
  claim ranking.is_last_and_prerequisites(@lifted, @items)
  claim is_plan(@placements, @supply) and @placements.map(each => each.item) == @items
  claim @entries.size == @items.size and @items.size > 0
  claim every rank, entry in @entries {
    describes(entry, @items[rank], @items[..rank], @supply)
      and entry.period == position(@placements[rank].slot, @supply)
      and entry.is_lifted == @lifted.has(@items[rank].id)
  }

pub spec fn is_in_date_order(supply: Supply) -> Bool {
  every late, period in supply.periods {
    every early in 0..late { supply.periods[early].last_day <= period.last_day }
  }
}

pub spec fn is_plan(placements: [Placement], supply: Supply) -> Bool {
  every rank, each in placements {
    plan.is_earliest(each.item, each.slot, placements[..rank], supply)
  }
}

// Whether every plan that begins with these items has the last of them in this period.
pub spec fn ends_in(items: [Item], supply: Supply, period: Size?) -> Bool {
  every whole: List<Placement> {
    if begins_with(whole, items, supply) { is_in(whole[items.size - 1].slot, period) }
  }
}

pub spec fn begins_with(whole: [Placement], items: [Item], supply: Supply) -> Bool {
  0 < items.size <= whole.size
    and is_plan(whole, supply)
    and every rank, item in items { whole[rank].item == item }
}

pub spec fn is_in(slot: Slot, period: Size?) -> Bool {
  if slot is :period(at) { period == at } else { period is none }
}

// The ranking as far as the lifted item, after a lift to rank `to`.
pub spec fn after_lift(items: [Item], lifted: Set<Id>, to: Int) -> [Item] {
  if 0 <= to < items.size {
    items[..to] + items[to..].filter(item => lifted.has(item.id))
  } else {
    items
  }
}

// `items` are unfinished, and the last of them is the one to lift.
pub fn Trial.new(items: [Item], supply: Supply) -> Trial {
  proved require ranking.is_well_ranked(items) and items.size > 0 and is_in_date_order(supply)
  claim result.items == items and result.supply == supply

  placements = plan.pour(items, supply).placements
  lifted = ranking.last_and_prerequisites(items)
  var entries = List<Entry>(), ranks = Map<Id, Size>()
  for rank, item in items {
    invariant entries.size == rank and are_ranks_of(ranks, items[..rank])
    invariant every r, entry in entries {
      describes(entry, items[r], items[..r], supply)
        and entry.period == position(placements[r].slot, supply)
        and entry.is_lifted == lifted.has(items[r].id)
    }

    left = item.days_left()
    next = Entry {
      left,
      first_open: first_open(item, supply),
      needs: ranks_of_needs(item, ranks),
      period: position(placements[rank].slot, supply),
      is_lifted: lifted.has(item.id),
      smaller: entries.find_last_where(other => other.is_lifted and other.left.fits_in(left)),
    }

    prove describes(next, item, items[..rank], supply)
    entries.push(next)
    ranks[item.id] = rank
  }

  Trial { items, supply, lifted, placements, entries }
}

fn position(slot: Slot, supply: Supply) -> Size {
  if slot is :period(at) { at } else { supply.periods.size }
}

fn first_open(item: Item, supply: Supply) -> Size {
  proved require is_in_date_order(supply)
  claim is_first_open(result, item, supply)

  supply.periods.find_where(period => plan.is_open(period, item, supply.today))
    else supply.periods.size
}

// A finished prerequisite has no rank.
fn ranks_of_needs(item: Item, ranks: Map<Id, Size>) -> List<Size> {
  claim every rank in result {
    any need in item.needs { ranks.get(need) == rank }
  }

  claim every need in item.needs {
    if ranks.get(need) is some(rank) { result.has(rank) }
  }

  var found = List<Size>()
  for need in item.needs {
    if ranks.get(need) is some(rank) { found.push(rank) }
  }

  found
}

// The period that the last item would go in, if it were lifted to rank `to`.
pub fn Trial.period_at(self, to: Size) -> Size? {
  claim ends_in(after_lift(@items, @lifted, to), @supply, result)

  var room = copy @supply.free, firsts = List<Size>(), periods = List<Size>()
  spec var done = @placements[..0]
  for rank, entry in @entries {
    invariant periods.size == rank and done.size <= rank
    invariant if rank <= to { done == @placements[..rank] }
    invariant done.map(each => each.item) == after_lift(@items[..rank], @lifted, to)
    invariant is_plan(done, @supply)
    invariant found_no_room(firsts, periods, room, @items)
    invariant plan.is_room_left(room, done, @supply)
    invariant are_periods_of(periods, done, @items, @supply)
    invariant every r in 0..rank {
      if r < to or @lifted.has(@items[r].id) {
        any each in done { each.item == @items[r] }
      }
    }

    invariant if rank == @items.size {
      done.size > 0 and done[done.size - 1].item == @items[rank - 1]
    }

    (first, at) = if rank < to {
      (entry.period, entry.period)
    } else if entry.is_lifted {
      entry.search(firsts, periods, room)
    } else {
      firsts.push(room.size)
      periods.push(room.size)
      continue
    }

    spec item = @items[rank]
    spec slot = if rank < to { @placements[rank].slot } else { slot_at(at, @supply) }
    prove if rank >= to { plan.is_earliest(item, slot, done, @supply) } by {
      first_fit_is_earliest(entry, @items, periods, room, done, @supply, at)
    }

    prove plan.is_earliest(item, slot, done, @supply)
    prove position(slot, @supply) == at and (slot is :period(_)) == (at < room.size)
    prove entry.left == item.days_left()
    proof plan_grows(done, Placement { item, slot }, room, @supply)
    spec done = done + [Placement { item, slot }]

    spec before = room
    if at < room.size { room[at] = room[at].less(entry.left) }
    proof room_only_shrinks(firsts, periods, first, at, before, room, @items)
    firsts.push(first)
    periods.push(at)
  }

  last = periods[periods.size - 1]
  period: Size? = if last < room.size { last } else { none }
  proof one_plan_decides(done, after_lift(@items, @lifted, to), @supply, period)
  period
}

// Returns the first period that the item is allowed in, and the one that it goes in. `firsts` and
// `periods` have the same for each item above it, which found no room between the two.
fn Entry.search(self, firsts: [Size], periods: [Size], room: [Effort]) -> (Size, Size) {
  proved require every need in @needs { need < periods.size }
  proved require if @smaller is some(rank) {
    rank < firsts.size
      and rank < periods.size
      and has_no_room(room, firsts[rank], periods[rank], @left)
  }

  claim is_first_fit(self, periods, room, result.1)
  claim has_no_room(room, result.0, result.1, @left)

  var first = @first_open
  for seen, need in @needs {
    invariant first >= @first_open and every each in @needs[..seen] { periods[each] <= first }
    invariant first == @first_open or any each in @needs { periods[each] == first }

    first = max(first, periods[need])
  }

  // Where a smaller item didn't fit, this one won't.
  start = if @smaller is some(rank) and firsts[rank] <= first {
    max(first, periods[rank])
  } else {
    first
  }

  for at in start..room.size {
    if @left.fits_in(room[at]) { return (first, at) }
  }

  (first, room.size)
}
