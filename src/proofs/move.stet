// Why a trial's ranking is the start of the one that a move gives, and what a move leaves alone.
part of move

spec fn are_independent(ids: Set<Id>, items: [Item], from: Int) -> Bool {
  0 <= from < items.size
    and (every at in 0..from { ids.has(items[at].id) })
    and not ids.has(items[from].id)
    and every at in from + 1..items.size {
      ids.has(items[at].id) == every high in from..at {
        ids.has(items[high].id) or not items[at].needs.has(items[high].id)
      }
    }
}

spec fn unfinished_among(items: [Item], ids: Set<Id>) -> [Item] {
  items.filter(item => item.finished_on is none and ids.has(item.id))
}

spec fn among(items: [Item], ids: Set<Id>) -> [Item] { items.filter(item => ids.has(item.id)) }

spec fn is_prepared(lifts: Trial, ranks: [Size], base: Board, from: Size) -> Bool {
  lifts.supply == base.supply
    and ranks.size == base.backlog.items.size + 1
    and any others: Set<Id> {
      is_prepared_with(others, lifts, ranks, base.backlog.items, from)
    }
}

spec fn is_prepared_with(
  others: Set<Id>,
  lifts: Trial,
  ranks: [Size],
  items: [Item],
  from: Size,
) -> Bool {
  are_independent(others, items, from)
    and lifts.items == unfinished_among(items, others) + [items[from]]
    and ranks.size == items.size + 1
    and every at, rank in ranks { rank == unfinished_among(items[..at], others).size }
}

// Whether a trial gives this period for a move.
spec fn is_outcome(
  period: Size?,
  lifts: Trial,
  ranks: [Size],
  base: Board,
  from: Size,
  to: Size,
) -> Bool {
  opaque
  to < base.backlog.items.size
    and is_prepared(lifts, ranks, base, from)
    and trial.ends_in(
      trial.after_lift(lifts.items, lifts.lifted, ranks[gap_at(from, to)]),
      lifts.supply,
      period,
    )
}

spec fn is_day_of(day: Date?, period: Size?, board: Board) -> Bool {
  opaque
  if period is some(at) {
    board.backlog.calendar.periods.get(at) is some(found) and day == found.delivery_day(board.today)
  } else {
    day is none
  }
}

spec fn is_forecast(day: Date?, move: Move, stop: Size) -> Bool {
  opaque
  stop < move.stops.size and any lifts: Trial, ranks: List<Size>, period: Size? {
    is_outcome(period, lifts, ranks, move.base.value, move.from, move.stops[stop])
      and is_day_of(day, period, move.base.value)
  }
}

proof fn periods_are_in_order(board: Board) { claim trial.is_in_date_order(board.supply) }

proof fn lowest_is_well_ranked(items: [Item], from: Size, others: Set<Id>) {
  require ranking.is_well_ranked(items) and are_independent(others, items, from)
  claim ranking.is_well_ranked(unfinished_among(items, others) + [items[from]])
}

proof fn same_supply(base: Board, board: Board) {
  require is_permutation(board.backlog.items, base.backlog.items)
  require board.backlog.spent_on_deleted == base.backlog.spent_on_deleted
  require board.backlog.calendar == base.backlog.calendar and board.today == base.today
  claim board.supply == base.supply

  prove every at in 0..base.supply.periods.size {
    board.supply.free[at] == base.supply.free[at]
      and board.supply.spent[at] == base.supply.spent[at]
  } by {
    spec (a, b) = (board.supply, base.supply)
    prove every specialty: Specialty {
      a.free[at].days(specialty) == b.free[at].days(specialty)
        and a.spent[at].total(specialty) == b.spent[at].total(specialty)
    }
  }
}

// `lifted` has those of the unfinished `others` that the moved item needs, directly or not.
spec fn are_lifted(lifted: Set<Id>, others: Set<Id>, items: [Item], moved: Item) -> Bool {
  lifted.has(moved.id) and every item in items {
    if item.finished_on is none and others.has(item.id) {
      lifted.has(item.id)
        == (moved.needs.has(item.id) or any other in items {
          other.finished_on is none
            and others.has(other.id)
            and lifted.has(other.id)
            and other.needs.has(item.id)
        })
    }
  }
}

proof fn lifted_are_needed(lifts: Trial, others: Set<Id>, items: [Item], moved: Item) {
  spec above = unfinished_among(items, others)

  require lifts.items == above + [moved]

  claim are_lifted(lifts.lifted, others, items, moved)

  prove lifts.items[above.size] == moved
  prove every item in above {
    if lifts.lifted.has(item.id) {
      moved.needs.has(item.id)
        or any other in above { lifts.lifted.has(other.id) and other.needs.has(item.id) }
    }
  }

  prove every item in above {
    if moved.needs.has(item.id) { lifts.lifted.has(item.id) }
  }

  prove every item in above {
    every other in above {
      if lifts.lifted.has(other.id) and other.needs.has(item.id) { lifts.lifted.has(item.id) }
    }
  }

  prove every item in items {
    if item.finished_on is none and others.has(item.id) { above.has(item) }
  }
}

proof fn none_below_is_lifted(
  items: [Item],
  from: Size,
  others: Set<Id>,
  lifted: Set<Id>,
  at: Int,
) {
  require from < at <= items.size and ranking.is_well_ranked(items)
  require are_lifted(lifted, others, items, items[from])
  decreases items.size - at
  claim every low in at..items.size {
    if items[low].finished_on is none and others.has(items[low].id) {
      not lifted.has(items[low].id)
    }
  }

  if at < items.size { none_below_is_lifted(items, from, others, lifted, at + 1) }
}

proof fn lifted_are_carried(
  backlog: Backlog,
  from: Size,
  to: Size,
  others: Set<Id>,
  lifted: Set<Id>,
  carried: [Item],
  at: Int,
) {
  spec items = backlog.items

  require to <= at <= from and are_independent(others, items, from)
  require are_lifted(lifted, others, items, items[from])
  require carried
    == items[to..from].filter(item => ranking.is_needed_by(item, items[from], carried))
  decreases from - at

  claim every low in at..from {
    if items[low].finished_on is none {
      lifted.has(items[low].id) == ranking.is_needed_by(items[low], items[from], carried)
    }
  }

  if at < from {
    lifted_are_carried(backlog, from, to, others, lifted, carried, at + 1)
    none_below_is_lifted(items, from, others, lifted, from + 1)
    prove every low in to..from {
      if ranking.is_needed_by(items[low], items[from], carried) {
        carried.has(items[to..from][low - to])
      }
    }

    if items[at].finished_on is none {
      prove if lifted.has(items[at].id) { ranking.is_needed_by(items[at], items[from], carried) }
      prove if ranking.is_needed_by(items[at], items[from], carried) { lifted.has(items[at].id) }
    }
  }
}

proof fn others_are_passed(
  items: [Item],
  from: Size,
  to: Size,
  others: Set<Id>,
  carried: [Item],
  at: Int,
) {
  require from <= at <= to < items.size and ranking.is_well_ranked(items)
  require are_independent(others, items, from)
  require carried
    == items[from + 1..to + 1].filter(item => ranking.needs_any_of(item, items[from], carried))
  decreases at
  claim every low in from + 1..at + 1 {
    others.has(items[low].id) != ranking.needs_any_of(items[low], items[from], carried)
  }

  if at > from {
    others_are_passed(items, from, to, others, carried, at - 1)

    prove every each in carried {
      any low in from + 1..to + 1 {
        items[low] == each and ranking.needs_any_of(items[low], items[from], carried)
      }
    }
  }
}

// The items that a trial has above the moved one, when that lands in this gap.
spec fn leading(items: [Item], gap: Int, others: Set<Id>, lifted: Set<Id>) -> [Item] {
  require 0 <= gap <= items.size

  unfinished_among(items[..gap], others) + among(unfinished_among(items[gap..], others), lifted)
}

proof fn lift_leads(
  backlog: Backlog,
  from: Size,
  to: Size,
  others: Set<Id>,
  lifted: Set<Id>,
  after: [Item],
  carried: [Item],
) {
  spec items = backlog.items

  require to <= from and are_independent(others, items, from)
  require are_lifted(lifted, others, items, items[from]) and items[from].finished_on is none
  require ranking.is_move(items, from, to, after, carried)

  claim (leading(items, to, others, lifted) + [items[from]]).is_prefix_of(unfinished(after))

  spec moved = items[from]
  lifted_are_carried(backlog, from, to, others, lifted, carried, to)
  none_below_is_lifted(items, from, others, lifted, from + 1)
  prove unfinished_among(items[..to], others) == unfinished(items[..to])
  same_lifted(items[to..from], others, lifted, item => ranking.is_needed_by(item, moved, carried))
  same_lifted(items[from..], others, lifted, _ => false)
  prove among(unfinished_among(items[to..], others), lifted) == unfinished(carried)
  spec rest = items[to..from].filter(item => not ranking.is_needed_by(item, moved, carried))
  unfinished_begins(after, items[..to], carried, moved, rest + items[from + 1..])
}

proof fn lowering_leads(
  items: [Item],
  from: Size,
  to: Size,
  others: Set<Id>,
  lifted: Set<Id>,
  after: [Item],
  carried: [Item],
) {
  require from < to < items.size
    and ranking.is_well_ranked(items)
    and are_independent(others, items, from)
  require are_lifted(lifted, others, items, items[from]) and items[from].finished_on is none
  require ranking.is_move(items, from, to, after, carried)
  claim (leading(items, to + 1, others, lifted) + [items[from]]).is_prefix_of(unfinished(after))

  spec moved = items[from]
  spec in_way = items[from + 1..to + 1]
  spec passed = in_way.filter(item => not ranking.needs_any_of(item, moved, carried))
  others_are_passed(items, from, to, others, carried, to)
  none_below_is_lifted(items, from, others, lifted, to + 1)
  prove unfinished_among(items[..from], others) == unfinished(items[..from])
  same_unfinished(in_way, others, item => not ranking.needs_any_of(item, moved, carried))
  same_lifted(items[to + 1..], others, lifted, _ => false)
  prove items[..to + 1] == items[..from] + [moved] + in_way
  unfinished_begins(after, items[..from], passed, moved, carried + items[to + 1..])
}

proof fn same_unfinished(items: [Item], others: Set<Id>, test: fn(Item) -> Bool) {
  require every item in items { others.has(item.id) == test(item) }
  claim unfinished_among(items, others) == unfinished(items.filter(test))
}

proof fn same_lifted(items: [Item], others: Set<Id>, lifted: Set<Id>, test: fn(Item) -> Bool) {
  require every item in items {
    if item.finished_on is none { (others.has(item.id) and lifted.has(item.id)) == test(item) }
  }

  claim among(unfinished_among(items, others), lifted) == unfinished(items.filter(test))
}

proof fn unfinished_begins(after: [Item], top: [Item], next: [Item], moved: Item, rest: [Item]) {
  require after == top + next + [moved] + rest and moved.finished_on is none
  claim (unfinished(top) + unfinished(next) + [moved]).is_prefix_of(unfinished(after))
}

proof fn trial_leads(items: [Item], moved: Item, gap: Int, others: Set<Id>, lifted: Set<Id>) {
  require 0 <= gap <= items.size and lifted.has(moved.id)

  spec top = unfinished_among(items[..gap], others)
  spec all = unfinished_among(items, others) + [moved]
  claim trial.after_lift(all, lifted, top.size) == leading(items, gap, others, lifted) + [moved]

  prove all[top.size..] == unfinished_among(items[gap..], others) + [moved]
}

// `board` is the plan after a move, and `each` is the moved item's place in it.
spec fn is_moved(
  base: Board,
  board: Board,
  from: Size,
  to: Size,
  carried: [Item],
  each: plan.Placement,
) -> Bool {
  ranking.is_move(base.backlog.items, from, to, board.backlog.items, carried)
    and board.supply == base.supply
    and board.plan.placements.has(each)
    and each.item == base.backlog.items[from]
}

proof fn trial_agrees(
  base: Board,
  board: Board,
  from: Size,
  to: Size,
  carried: [Item],
  each: plan.Placement,
  lifts: Trial,
  ranks: [Size],
  others: Set<Id>,
  period: Size?,
) {
  spec items = base.backlog.items

  require is_moved(base, board, from, to, carried, each)
  require is_outcome(period, lifts, ranks, base, from, to)
  require is_prepared_with(others, lifts, ranks, items, from)

  claim trial.is_in(each.slot, period)

  lifted_are_needed(lifts, others, items, items[from])
  trial_leads(items, items[from], gap_at(from, to), others, lifts.lifted)
  if to <= from {
    lift_leads(base.backlog, from, to, others, lifts.lifted, board.backlog.items, carried)
  } else {
    lowering_leads(items, from, to, others, lifts.lifted, board.backlog.items, carried)
  }

  board_ends_in(board, leading(items, gap_at(from, to), others, lifts.lifted), each, period)
}

proof fn board_ends_in(board: Board, above: [Item], each: plan.Placement, period: Size?) {
  require board.plan.placements.has(each)
  require (above + [each.item]).is_prefix_of(unfinished(board.backlog.items))
  require trial.ends_in(above + [each.item], board.supply, period)
  claim trial.is_in(each.slot, period)
}

proof fn trials_agree(
  base: Board,
  board: Board,
  from: Size,
  to: Size,
  carried: [Item],
  each: plan.Placement,
) {
  require is_moved(base, board, from, to, carried, each)
  claim every lifts: Trial, ranks: List<Size>, period: Size? {
    if is_outcome(period, lifts, ranks, base, from, to) { trial.is_in(each.slot, period) }
  }

  prove every lifts: Trial, ranks: List<Size>, others: Set<Id>, period: Size? {
    if is_outcome(period, lifts, ranks, base, from, to)
        and is_prepared_with(others, lifts, ranks, base.backlog.items, from) {
      trial.is_in(each.slot, period)
    }
  } by {
    trial_agrees(base, board, from, to, carried, each, lifts, ranks, others, period)
  }
}

proof fn carried_are_tied(items: [Item], from: Size, to: Size, after: [Item], carried: List<Item>) {
  require ranking.is_well_ranked(items) and ranking.is_move(items, from, to, after, carried)
  claim every item in items {
    if any each in carried { each.id == item.id } { is_tied(item, items[from], items) }
  }

  prove are_tied(carried, items[from], items)

  // The carried items are themselves the chain that ties each of them.
  prove every item in carried { is_tied(item, items[from], items) }
}

// The work under way is all above a queued item, and a plan's top doesn't depend on the rest.
proof fn top_keeps_its_periods(base: Board, board: Board, queued: Size) {
  spec (before, after) = (base.backlog.items, board.backlog.items)

  require queued < before.size and queued < after.size and before[queued].is_queued()
  require board.supply == base.supply and after[..queued] == before[..queued]

  claim keeps_work_under_way(base, board)

  spec top = unfinished(before[..queued])
  plan_splits(base, queued)
  plan_splits(board, queued)

  if top.size > 0 {
    trial.plans_agree(base.plan.placements, board.plan.placements, top, base.supply, top.size)
  }
}

proof fn plan_splits(board: Board, at: Size) {
  spec items = board.backlog.items

  require at <= items.size

  spec top = unfinished(items[..at])

  claim top.size == 0 or trial.begins_with(board.plan.placements, top, board.supply)
  claim every rank, each in board.plan.placements { rank < top.size or items[at..].has(each.item) }

  prove board.plan.placements.map(each => each.item) == top + unfinished(items[at..])
}
