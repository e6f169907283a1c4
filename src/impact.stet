// What a change does to the plan.
import time { Date }
import ./board { Board }
import ./item { Id, Item }
import ./plan { Slot }
import ./promises

// Each list of ranks is in rank order, and counts from 0 in the new plan.
pub data Impact {
  // What was done, such as "Lifted #5".
  summary: Text = "",
  // Where each item that's now earlier or later used to be.
  was: Map<Id, Slot> = Map(),
  // The items that changed rank only because another did.
  carried: List<Size> = [],
  later: List<Size> = [],
  sooner: List<Size> = [],
  // The promises that the old plan kept and the new one doesn't, and the other way round.
  slipped: List<Size> = [],
  recovered: List<Size> = [],
}

pub fn compare(before: Board, after: Board, summary: Str, carried: [Item]) -> Impact {
  var impact = Impact { summary }
  carried_ids = Set.of(carried.map(item => item.id))
  old_ranks = Map.of_pairs(
    List.filled_by(
      before.plan.placements.size,
      rank => (before.plan.placements[rank].item.id, rank),
    )
  )
  for rank, now in after.plan.placements {
    if carried_ids.has(now.item.id) { impact.carried.push(rank) }

    has_slipped = promises.has_slipped(after, now)
    old_rank = old_ranks.get(now.item.id) else {
      if has_slipped { impact.slipped.push(rank) }
      continue
    }

    then = before.plan.placements[old_rank]
    had_slipped = promises.has_slipped(before, then)
    if has_slipped and not had_slipped { impact.slipped.push(rank) }
    if had_slipped and promises.is_on_track(after, now) { impact.recovered.push(rank) }

    (old_day, new_day) = (promises.ready_on(before, then), promises.ready_on(after, now))
    if old_day != new_day { impact.was[now.item.id] = then.slot }
    if is_later(new_day, old_day) { impact.later.push(rank) }
    if is_later(old_day, new_day) { impact.sooner.push(rank) }
  }

  impact
}

// An item that's in no period has no date, which is later than any.
pub fn is_later(day: Date?, other: Date?) -> Bool {
  claim result == (other is some(date) and not (day is some(own) and own <= date))

  reference = other else return false
  (day else return true) > reference
}
