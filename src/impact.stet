// What a change does to the plan.
import time { Date }
import ./board { Board }
import ./item { Id, Item }
import ./plan { Placement, Slot, are_ranks }
import ./promises { is_kept, is_ready_by, is_slipped }

// Each list of ranks is in rank order, and counts from 0 in the new plan.
pub data Impact {
  // What was done, such as "Lifted #5".
  summary: Text = "",
  // Where each item that's now earlier or later used to be.
  was: Map<Id, Slot> = Map(),
  // The items that changed rank only because another did.
  carried: List<Size> = [],
  later: List<Size> = [],
  sooner: List<Size> = [],
  // The promises that have slipped and hadn't before.
  broken: List<Size> = [],
  // The promises that had slipped and are now kept.
  mended: List<Size> = [],
}

// Whether the first plan delivers an item on a day by which the second doesn't.
pub spec fn is_ahead(first: Board, early: Placement, second: Board, late: Placement) -> Bool {
  early.slot is :period(at)
    and first.backlog.calendar.periods.get(at) is some(period)
    and not is_ready_by(second, late, period.delivery_day(first.today))
}

// `now` is an item's place in the new plan. Each of these looks for the same item in the old one.
pub spec fn is_pushed_out(before: Board, after: Board, now: Placement) -> Bool {
  any then in before.plan.placements {
    then.item.id == now.item.id and is_ahead(before, then, after, now)
  }
}

pub spec fn is_brought_forward(before: Board, after: Board, now: Placement) -> Bool {
  any then in before.plan.placements {
    then.item.id == now.item.id and is_ahead(after, now, before, then)
  }
}

pub spec fn was_slipped(before: Board, now: Placement) -> Bool {
  any then in before.plan.placements { then.item.id == now.item.id and is_slipped(before, then) }
}

// Only an item that's now earlier or later has its old slot recorded.
pub spec fn is_old_slot(was: Slot?, before: Board, after: Board, now: Placement) -> Bool {
  if is_pushed_out(before, after, now) or is_brought_forward(before, after, now) {
    any then in before.plan.placements { then.item.id == now.item.id and was == then.slot }
  } else {
    was is none
  }
}

pub fn compare(before: Board, after: Board, summary: Str, carried: [Item]) -> Impact {
  spec plan = after.plan.placements

  claim are_ranks(result.later, plan, now => is_pushed_out(before, after, now))
  claim are_ranks(result.sooner, plan, now => is_brought_forward(before, after, now))
  claim are_ranks(
    result.broken,
    plan,
    now => is_slipped(after, now) and not was_slipped(before, now),
  )
  claim are_ranks(result.mended, plan, now => is_kept(after, now) and was_slipped(before, now))
  claim are_ranks(result.carried, plan, now => carried.any(item => item.id == now.item.id))
  claim every now in plan { is_old_slot(result.was.get(now.item.id), before, after, now) }

  // A promise that the old plan kept is never lost without a word, nor without its delay.
  claim every rank, now in plan {
    every then in before.plan.placements {
      if then.item == now.item and is_kept(before, then) and not is_kept(after, now) {
        result.broken.has(rank) and result.later.has(rank)
      }
    }
  }

  var impact = Impact { summary }
  carried_ids = Set.of(carried.map(item => item.id))
  old_ranks = ranks_by_id(before)
  for rank, now in after.plan.placements {
    spec done = plan[..rank]

    invariant are_ranks(impact.later, done, each => is_pushed_out(before, after, each))
    invariant are_ranks(impact.sooner, done, each => is_brought_forward(before, after, each))
    invariant are_ranks(
      impact.broken,
      done,
      each => is_slipped(after, each) and not was_slipped(before, each),
    )
    invariant are_ranks(
      impact.mended,
      done,
      each => is_kept(after, each) and was_slipped(before, each),
    )
    invariant are_ranks(impact.carried, done, each => carried.any(item => item.id == each.item.id))
    invariant every each in done {
      is_old_slot(impact.was.get(each.item.id), before, after, each)
    }

    invariant every low in rank..plan.size { not impact.was.has(plan[low].item.id) }

    change = change_to(now, before, after, old_ranks)
    if carried_ids.has(now.item.id) { impact.carried.push(rank) }
    if change.is_broken { impact.broken.push(rank) }
    if change.is_mended { impact.mended.push(rank) }
    if change.is_later { impact.later.push(rank) }
    if change.is_sooner { impact.sooner.push(rank) }
    if change.was is some(slot) { impact.was[now.item.id] = slot }
  }

  impact
}

// What a change does to one item.
data Change {
  was: Slot? = none,
  is_later: Bool = false,
  is_sooner: Bool = false,
  is_broken: Bool,
  is_mended: Bool = false,
}

fn change_to(now: Placement, before: Board, after: Board, old_ranks: Map<Id, Int>) -> Change {
  proved require is_index_of(old_ranks, before.plan.placements)

  claim is_old_slot(result.was, before, after, now)
  claim result.is_later == is_pushed_out(before, after, now)
  claim result.is_sooner == is_brought_forward(before, after, now)
  claim result.is_broken == (is_slipped(after, now) and not was_slipped(before, now))
  claim result.is_mended == (is_kept(after, now) and was_slipped(before, now))

  has_slipped = promises.has_slipped(after, now)
  then =
    before.plan.placements[old_ranks.get(now.item.id) else return Change { is_broken: has_slipped }]
  had_slipped = promises.has_slipped(before, then)
  (old_day, new_day) = (promises.ready_on(before, then), promises.ready_on(after, now))
  Change {
    was: if old_day != new_day { then.slot } else { none },
    is_later: is_later(new_day, old_day),
    is_sooner: is_later(old_day, new_day),
    is_broken: has_slipped and not had_slipped,
    is_mended: had_slipped and promises.is_on_track(after, now),
  }
}

spec fn is_index_of(ranks: Map<Id, Int>, placements: [Placement]) -> Bool {
  (every rank, each in placements { ranks.get(each.item.id) == rank })
    and every id, rank in ranks { placements.get(rank)?.item.id == id }
}

fn ranks_by_id(board: Board) -> Map<Id, Int> {
  claim is_index_of(result, board.plan.placements)

  Map.of_pairs(
    List.filled_by(board.plan.placements.size, rank => (board.plan.placements[rank].item.id, rank))
  )
}

// An item that's in no period has no date, which is later than any.
pub fn is_later(day: Date?, other: Date?) -> Bool {
  claim result == (other is some(date) and not (day is some(own) and own <= date))

  reference = other else return false
  (day else return true) > reference
}
