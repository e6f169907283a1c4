// Why the backlog's changes keep its rules.
part of backlog

proof fn lift_is_move(before: [Item], from: Size, to: Size, lifted: Set<Id>, after: [Item]) {
  require to <= from < before.size and is_well_ranked(before)

  spec span = before[to..from + 1]
  spec carried = before[to..from].filter(item => lifted.has(item.id))

  require ranking.is_last_and_prerequisites(lifted, span)
  require after
    == before[..to]
      + span.filter(item => lifted.has(item.id))
      + span.filter(item => not lifted.has(item.id))
      + before[from + 1..]

  claim ranking.is_move(before, from, to, after, carried)

  ranking.lift_carries_prerequisites(span, before[to..from], before[from], lifted)
}

proof fn lowering_is_move(before: [Item], from: Size, to: Size, passed: Set<Id>, after: [Item]) {
  require from < to < before.size and is_well_ranked(before)

  spec span = before[from..to + 1]
  spec in_way = before[from + 1..to + 1]

  require ranking.is_independent_of_first(passed, span)
  require after
    == before[..from]
      + span.filter(item => passed.has(item.id))
      + span.filter(item => not passed.has(item.id))
      + before[to + 1..]

  claim ranking.is_move(before, from, to, after, in_way.filter(item => not passed.has(item.id)))

  ranking.lowering_carries_dependents(span, before[from], in_way, passed)
}

proof fn circle_is_found(item: Item, items: [Item], start: Size, lifted: List<Item>) {
  require start < items.size and any each in lifted { each.needs.has(item.id) }
  require lifted == items[start + 1..].filter(other => is_needed_by(other, item, lifted))
  claim makes_circle(item, items)

  prove are_needed(lifted, item, items)
}

// Reordering the items loses no prerequisite.
proof fn needs_stay_present(before: [Item], after: [Item]) {
  require is_permutation(after, before)
  require every item in before {
    every need in item.needs {
      any other in before { other.id == need }
    }
  }

  claim every item in after {
    every need in item.needs {
      any other in after { other.id == need }
    }
  }
}

// Later records can only add to the days worked.
proof fn excess_stays(item: Item, at: Size, specialty: Specialty) {
  require at < item.records.size
  require worked(item.records[..at + 1], specialty) > item.estimate.days(specialty).units
  claim not has_valid_records(item)
}

// Nothing that a finished or begun item needs, directly or not, is queued.
proof fn no_need_is_queued(item: Item, among: [Item], needed: [Item]) {
  require is_well_ranked(among) and not item.is_queued()
  require needed == among.filter(other => is_needed_by(other, item, needed))
  require every other in among {
    keeps_work_order(item, other) and every each in among { keeps_work_order(each, other) }
  }

  claim every other in needed { not other.is_queued() }

  prove is_well_ranked(needed)

  if needed.find_last_where(other => other.is_queued()) is some(lowest) {
    prove is_needed_by(needed[lowest], item, needed)
  }
}

// Beginning `item` has lifted it from `at` to `to`, where the first queued item was.
proof fn begun_is_in_place(
  before: [Item],
  to: Size,
  at: Size,
  item: Item,
  carried: [Item],
  after: [Item],
) {
  require to <= at < before.size and before[at].id == item.id and item.finished_on is none
  require is_well_ranked(before)
  require every other in before[..to] { other.under_way == (other.finished_on is none) }
  require every other in before[to..] { not other.under_way }
  require every other in carried { not other.is_queued() }
  require ranking.is_lift(before[..to], before[to..at], item, before[at + 1..], after, carried)

  claim has_under_way_first(after) and is_just_below_under_way(item, before, after)

  spec (above, in_way, below) = (before[..to], before[to..at], before[at + 1..])
  spec passed = in_way.filter(other => not is_needed_by(other, item, carried))
  prove before == above + in_way + [before[at]] + below
  ranking.joining_keeps_under_way_first(above + carried, [item], passed + below)
  prove others_under_way(above, item) == unfinished(above) and others_queued(above, item) == []
  prove others_under_way(before[to..], item) == []
  prove every other in in_way {
    if is_needed_by(other, item, carried) { other.finished_on is not none }
  }

  prove unfinished(carried) == []
  prove every other in in_way { not other.under_way and other.id != item.id }
  only_finished_are_taken(in_way, item, other => not is_needed_by(other, item, carried))
  prove others_queued(in_way, item) == unfinished(passed)
  prove others_queued(below, item) == unfinished(below)
  prove others_under_way(before, item) == unfinished(above)
  prove others_queued(before, item) == unfinished(passed) + unfinished(below)
  prove after == above + carried + [item] + passed + below
  prove unfinished([item]) == [item]
  prove unfinished(after)
    == unfinished(above) + unfinished(carried) + [item] + unfinished(passed) + unfinished(below)
}

proof fn only_finished_are_taken(items: [Item], item: Item, is_kept: fn(Item) -> Bool) {
  require every other in items {
    not other.under_way
      and other.id != item.id
      and (is_kept(other) or other.finished_on is not none)
  }

  claim others_queued(items, item) == unfinished(items.filter(is_kept))
}
