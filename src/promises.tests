import ./item { Item, Promise }
import ./samples { day, shop }

// Promises one of the shop's items for so many days after the start.
fn slipped_if(number: Int, by: Int, today: Int = 0) -> List<Size> {
  var backlog = shop()
  _ = backlog.update(Item { ..backlog.items[number - 1], promise: Promise { by: day(by) } })
  slipped(Board.new(backlog, day(today)))
}

test "a promise is kept if its period ends on the day, and not if it ends a day later" {
  expect slipped_if(3, by: 27) == [] and slipped_if(3, by: 26) == [2]
}

test "a promise slips if its item is in no period, however far off it is" {
  expect slipped_if(6, by: 1_000_000) == [5]
}

test "a promise slips when its period ends with the work unfinished" {
  expect slipped_if(1, by: 13, today: 13) == [] and slipped_if(1, by: 13, today: 14) == [0]
}
