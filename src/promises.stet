// Which promises the plan keeps.
import time { Date }
import ./backlog { is_split }
import ./board { Board }
import ./item { Item }
import ./plan { Placement, are_ranks }

// Whether the plan has the item in a period that delivers by this day.
pub spec fn is_ready_by(board: Board, each: Placement, day: Date) -> Bool {
  each.slot is :period(at)
    and board.backlog.calendar.periods.get(at) is some(period)
    and period.delivery_day(board.today) <= day
}

pub spec fn is_kept(board: Board, each: Placement) -> Bool {
  each.item.promise is some(promise) and is_ready_by(board, each, promise.by)
}

pub spec fn is_slipped(board: Board, each: Placement) -> Bool {
  each.item.promise is some(promise) and not is_ready_by(board, each, promise.by)
}

// When an item will be delivered, or none if it's in no period.
pub fn ready_on(board: Board, each: Placement) -> Date? {
  if each.slot is :period(at) { board.delivery_day(at) } else { none }
}

pub fn has_slipped(board: Board, each: Placement) -> Bool {
  claim result == is_slipped(board, each)

  promise = each.item.promise else return false
  ready = ready_on(board, each) else return true
  ready > promise.by
}

// An item with no promise has neither slipped nor is on track.
pub fn is_on_track(board: Board, each: Placement) -> Bool {
  claim result == is_kept(board, each)

  each.item.promise is not none and not has_slipped(board, each)
}

// Returns the rank of each item whose promise has slipped, counting from 0.
pub fn slipped(board: Board) -> List<Size> {
  claim are_ranks(result, board.plan.placements, each => is_slipped(board, each))
  claim every rank, each in board.plan.placements {
    result.has(rank)
      == (each.item.promise is some(promise)
        and not (each.slot is :period(at)
          and board.backlog.calendar.periods[at].delivery_day(board.today) <= promise.by))
  }

  // A promise whose date has passed is never shown as kept.
  claim every rank, each in board.plan.placements {
    if each.item.promise is some(promise) and promise.by < board.today { result.has(rank) }
  }

  var ranks = List<Size>()
  for rank, each in board.plan.placements {
    if has_slipped(board, each) { ranks.push(rank) }
  }

  ranks
}

// The same for the promises that the plan keeps.
pub fn on_track(board: Board) -> List<Size> {
  claim are_ranks(result, board.plan.placements, each => is_kept(board, each))

  var ranks = List<Size>()
  for rank, each in board.plan.placements {
    if is_on_track(board, each) { ranks.push(rank) }
  }

  ranks
}

// The item at `at` has been split. By any day on which the plan delivers it, or something that
// needed it, the plan delivers both halves. So a promise isn't met by just one of them.
pub proof fn both_halves_are_awaited(
  before: [Item],
  at: Size,
  board: Board,
  each: Placement,
  day: Date,
) {
  require is_split(before, at, board.backlog.items) and before[at].finished_on is none
  require board.plan.placements.has(each) and is_ready_by(board, each, day)
  require any was in before {
    was.id == each.item.id and (was.id == before[at].id or was.needs.has(before[at].id))
  }

  claim is_delivered_by(board, board.backlog.items[at], day)
  claim is_delivered_by(board, board.backlog.items[at + 1], day)

  spec (first, second) = (board.backlog.items[at], board.backlog.items[at + 1])
  prove board.backlog.items.has(each.item)
  prove each.item == second or each.item.needs.has(second.id)
  if each.item != second { needs_are_delivered_first(board, each.item, second, day) }
  needs_are_delivered_first(board, second, first, day)
}

proof fn needs_are_delivered_first(board: Board, item: Item, need: Item, day: Date) {
  require is_delivered_by(board, item, day) and item.needs.has(need.id)
  require board.backlog.items.has(need) and need.finished_on is none
  claim is_delivered_by(board, need, day)

  spec periods = board.backlog.calendar.periods
  prove every other in board.backlog.items { other.id != need.id or other == need }
  prove every late in 0..periods.size {
    every early in 0..late {
      periods[early].delivery_day(board.today) <= periods[late].delivery_day(board.today)
    }
  }
}

pub spec fn is_delivered_by(board: Board, item: Item, day: Date) -> Bool {
  any each in board.plan.placements { each.item == item and is_ready_by(board, each, day) }
}

// By how many days a finished item missed its promise, or none if it didn't.
pub fn days_finished_late(item: Item) -> Int? {
  claim (result is not none)
    == (item.promise is some(promise) and item.finished_on is some(day) and day > promise.by)

  days = time.days_between(try item.promise?.by, try item.finished_on)
  if days > 0 { days } else { none }
}
