// A move that's being tried out. Each step starts again from the ranking as it was, so stepping
// back also puts back whatever was carried along.
part proofs/move

import time { Date }
import ./backlog { Backlog, unfinished }
import ./board { Board }
import ./effort { Specialty }
import ./impact
import ./item { Id, Item }
import ./plan
import ./promises
import ./ranking
import ./supply
import ./trial { Trial }

pub type Move {
  pub readonly base: Frozen<Board>,
  pub readonly id: Id,
  // The item's position in the backlog before the move.
  from: Size,
  // That position, and those of the items that it can pass, from the top down.
  stops: List<Size>,
  // The stop that it has reached.
  at: Size,
}
  claim @from < @base.backlog.items.size and @base.backlog.items[@from].id == @id
  claim @base.backlog.items[@from].finished_on is none
  claim @at < @stops.size and every stop in @stops { stop < @base.backlog.items.size }
  // It stays among its own kind, under way or not.
  claim every stop in @stops {
    @base.backlog.items[stop].is_same_kind(@base.backlog.items[@from])
  }
  // So the first stop is as high as the item can go, and no place on the way there is skipped.
  claim are_in_order(@stops)
  claim every position, item in @base.backlog.items {
    @stops.has(position)
      or not item.is_same_kind(@base.backlog.items[@from])
      or is_tied(item, @base.backlog.items[@from], @base.backlog.items)
  }
  // Only the stop changes.
  claim every method { identical(self, Move { ..old self, at: @at }) }

spec fn are_in_order(stops: [Size]) -> Bool {
  every low in 1..stops.size { stops[low - 1] < stops[low] }
}

// Whether one of the two needs the other, directly or by way of some of these well-ranked items.
spec fn is_tied(item: Item, moved: Item, items: [Item]) -> Bool {
  opaque
  any chain: List<Item> { chain.has(item) and are_tied(chain, moved, items) }
}

spec fn are_tied(chain: [Item], moved: Item, items: [Item]) -> Bool {
  (every each in chain { items.has(each) })
    and ((every each in chain { ranking.is_needed_by(each, moved, chain) })
      or every each in chain { ranking.needs_any_of(each, moved, chain) })
}

pub fn Move.new(take base: Frozen<Board>, id: Id) -> Move {
  require base.backlog.items.any(item => item.id == id and item.finished_on is none)

  // Picking an item up doesn't move it.
  claim result.id == id and identical(result.base, old base)
  claim result.stops[result.at] == result.from

  from = base.backlog.position(id) else panic("only an item in the backlog is moved")
  items = base.backlog.items
  top = items.find_where(item => item.is_same_kind(items[from])) else panic("it's of its own kind")
  bottom =
    items.find_last_where(item => item.is_same_kind(items[from])) else panic("it's of its own kind")
  var tied = Set<Id>()
  for end in [top, bottom] {
    invariant not tied.has(id)
    invariant every item in items {
      if tied.has(item.id) { is_tied(item, items[from], items) }
    }

    var draft = copy base.backlog
    carried = draft.move(from, end)
    proof carried_are_tied(items, from, end, draft.items, carried)
    tied.extend(carried.map(item => item.id))
  }

  var stops = List<Size>()
  for position, item in base.backlog.items {
    spec above = stops.count(stop => stop < from)

    invariant if position <= from { above == stops.size } else { stops.get(above) == from }
    invariant are_in_order(stops) and every stop in stops { stop < position }
    invariant every seen, other in items[..position] {
      stops.has(seen) or not other.is_same_kind(items[from]) or tied.has(other.id)
    }

    if item.is_same_kind(items[from]) and not tied.has(item.id) { stops.push(position) }
  }

  at = stops.count(position => position < from)
  Move { base, id, from, stops, at }
}

// Goes past so many items, upward if that's negative, and stops at either end.
pub fn Move.step(edit self, count: Int) { @at = (@at + count).clamp(0, @stops.size - 1) }

pub fn Move.to_top(edit self) { @at = 0 }

pub fn Move.to_bottom(edit self) { @at = @stops.size - 1 }

// Lifts the item just far enough to be delivered sooner than it is at its current stop. Returns
// false, and leaves it there, if no higher stop would do that.
pub fn Move.lift_until_sooner(edit self) -> Bool {
  spec move = old self

  claim if result { @at < move.at } else { @at == move.at }
  claim if result and move.ready_on(move.at) returns was and move.ready_on(@at) returns day {
    impact.is_later(was, day)
  }

  // No stop that's sooner is passed over.
  claim every stop in 0..move.at {
    if move.ready_on(move.at) returns was and move.ready_on(stop) returns day {
      if impact.is_later(was, day) { result and stop <= @at }
    }
  }

  (lifts, ranks) = @prepare_trial()
  current = @forecast(@at, lifts, ranks)

  // Prerequisites can pack worse at a higher stop, so one stop's day says nothing of another's.
  for stop in reverse 0..@at {
    if impact.is_later(current, @forecast(stop, lifts, ranks)) {
      @at = stop
      return true
    }
  }

  false
}

// Every stop is a lift from the lowest one, so this makes a trial with the item there. It also
// returns how many of the trial's other items come before each position in the backlog.
fn Move.prepare_trial(self) -> (Trial, List<Size>) {
  claim is_prepared(result.0, result.1, @base.value, @from)

  items = @base.backlog.items
  others = independent_of(items, @from)
  var above = List<Item>(), ranks: List<Size> = [0]
  for seen, item in items {
    invariant above == unfinished_among(items[..seen], others)
    invariant ranks.size == seen + 1

    if item.finished_on is none and others.has(item.id) { above.push(item) }
    ranks.push(above.size)
  }

  proof lowest_is_well_ranked(items, @from, others)
  proof periods_are_in_order(@base.value)
  lifts = Trial.new(above + [items[@from]], @base.supply)
  prove is_prepared_with(others, lifts, ranks, items, @from)
  (lifts, ranks)
}

// All the items but the one at `from` and those that need it, directly or not.
fn independent_of(items: [Item], from: Size) -> Set<Id> {
  proved require ranking.is_well_ranked(items) and from < items.size
  claim are_independent(result, items, from)

  var ids = ranking.independent_of_first(items[from..])
  ids.extend(items[..from].map(item => item.id))

  ids
}

// The day on which the item would be delivered at a stop.
fn Move.forecast(self, stop: Size, lifts: Trial, ranks: [Size]) -> Date? {
  proved require stop < @stops.size and is_prepared(lifts, ranks, @base.value, @from)
  claim if @ready_on(stop) returns planned { result == planned }

  period = lifts.period_at(ranks[gap_at(@from, @stops[stop])])
  prove is_outcome(period, lifts, ranks, @base.value, @from, @stops[stop])
  day = period.map(at => @base.delivery_day(at))
  prove is_forecast(day, self, stop)
  day
}

// A lifted item lands above the one at `to`, and a lowered item below it.
fn gap_at(from: Size, to: Size) -> Int {
  if to <= from { to } else { to + 1 }
}

// The delivery day in the whole plan for a stop. That's too slow to do for every stop, so it only
// serves to check `forecast`.
fn Move.ready_on(self, stop: Size) -> Date? {
  require stop < @stops.size
  claim every day: Date? {
    if is_forecast(day, self, stop) { result == day }
  }

  var draft = copy @base.backlog
  carried = draft.move(@from, @stops[stop])
  board = Board.new(draft, @base.today)
  each = board.plan.placements.first_where(placed => placed.item.id == @id)
    else panic("the item that's being moved is in the plan")
  proof same_supply(@base.value, board)
  proof trials_agree(@base.value, board, @from, @stops[stop], carried, each)
  ready = promises.ready_on(board, each)
  prove every day: Date?, period: Size? {
    if is_day_of(day, period, @base.value) and trial.is_in(each.slot, period) { ready == day }
  }

  ready
}

pub fn Move.is_upward(self) -> Bool { @stops[@at] <= @from }

// Returns the backlog as it would be, and the other items that would be carried along.
pub fn Move.outcome(self) -> (Backlog, List<Item>) {
  claim ranking.is_move(@base.backlog.items, @from, @stops[@at], result.0.items, result.1)
  claim result.0.calendar == @base.backlog.calendar and result.0.last_id == @base.backlog.last_id
  claim result.0.spent_on_deleted == @base.backlog.spent_on_deleted

  // Moving an item that isn't under way never changes the period of one that is.
  claim every board: Board {
    if board.backlog == result.0
        and board.today == @base.today
        and not @base.backlog.items[@from].under_way {
      keeps_work_under_way(@base.value, board)
    }
  }

  var draft = copy @base.backlog
  carried = draft.move(@from, @stops[@at])
  prove every board: Board {
    if board.backlog == draft
        and board.today == @base.today
        and not @base.backlog.items[@from].under_way {
      keeps_work_under_way(@base.value, board)
    }
  } by {
    same_supply(@base.value, board)
    top_keeps_its_periods(@base.value, board, min(@from, @stops[@at]))
  }

  (draft, carried)
}

pub spec fn keeps_work_under_way(before: Board, after: Board) -> Bool {
  opaque
  every rank, then in before.plan.placements {
    if then.item.under_way {
      after.plan.placements.get(rank) is some(now)
        and now.item == then.item
        and plan.is_same_period(then.slot, now.slot)
    }
  }
}
