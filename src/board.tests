import ./item { Item }
import ./samples { day, effort, monday, shop }

// The days that are taken in the first two periods, once #3 has been finished on this day.
fn taken_if_finished(offset: Int) -> (Effort, Effort) {
  var backlog = shop()
  _ = backlog.update(Item { ..backlog.items[2], finished_on: day(offset) })
  board = Board.new(backlog, day(14))
  (board.taken(0), board.taken(1))
}

test "finished work is charged to the period that it was finished in, up to its last day" {
  expect taken_if_finished(each(0, 13)) == (effort(2, 8, 3), effort(3, 10, 4))
  expect taken_if_finished(each(14, 27)) == (Effort {}, effort(2, 10, 4))
  expect taken_if_finished(each(-1, 42, 100_000)) == (Effort {}, effort(3, 10, 4))
}

test "a period that finished work has overrun shows as full, and takes no more of that work" {
  var backlog = shop()
  _ = backlog.update(Item { ..backlog.items[5], finished_on: monday })
  board = Board.new(backlog, monday)
  expect board.taken(0) == effort(3, 10, 5)
  expect board.plan.placements.all(each => each.slot != :period(0))
}
