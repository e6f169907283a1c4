import ./effort as efforts { Amount, Effort }
import ./item { Item }
import ./samples { day, effort, monday, shop }

fn Board.all_taken(self, at: Size) -> Effort {
  days = Specialty.all.map(specialty => Amount.units(Int(@taken(at, specialty))))
  effort(days[0], days[1], days[2])
}

// The days that are taken in the first two periods, once #3 has been finished on this day.
fn taken_if_finished(offset: Int) -> (Effort, Effort) {
  var backlog = shop()
  _ = backlog.update(Item { ..backlog.items[2], finished_on: day(offset) })
  board = Board.new(backlog, day(14))
  (board.all_taken(0), board.all_taken(1))
}

test "finished work is charged to the period that it was finished in, up to its last day" {
  expect taken_if_finished(each(0, 13)) == (effort(2, 8, 3), effort(3, 10, 4))
  expect taken_if_finished(each(14, 27)) == (Effort {}, effort(2, 10, 4))
  expect taken_if_finished(each(-1, 42, 100_000)) == (Effort {}, effort(3, 10, 4))
}

test "a period that finished work has overrun shows the true total, and takes no more of that work" {
  var backlog = shop()
  _ = backlog.update(Item { ..backlog.items[5], finished_on: monday })
  board = Board.new(backlog, monday)
  expect board.all_taken(0) == effort(3, 40, 5) and board.all_taken(1) == effort(3, 10, 4)
  expect board.plan.placements.all(each => each.slot != :period(0))
}
