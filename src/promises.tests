import ./item { Item, Promise }
import ./samples { day, shop }

// Promises one of the shop's items for so many days after the start.
fn slipped_if(number: Int, by: Int, today: Int = 0) -> List<Size> {
  var backlog = shop()
  _ = backlog.update(Item { ..backlog.items[number - 1], promise: Promise { by: day(by) } })
  slipped(Board.new(backlog, day(today)))
}

test "a promise is kept if it's for its period's last Friday, and not if it's for a day earlier" {
  expect slipped_if(3, by: each(25, 26, 27)) == [] and slipped_if(3, by: 24) == [2]
}

test "a promise slips if its item is in no period, however far off it is" {
  expect slipped_if(6, by: 1_000_000) == [5]
}

test "a promise slips when its period ends with the work unfinished" {
  expect slipped_if(1, by: 13, today: 13) == [] and slipped_if(1, by: 13, today: 14) == [0]
}

test "on a period's closing weekend, a promise is on track only if its day hasn't passed" {
  (by, today) = (each(11..=13), each(11..=13))
  expect slipped_if(1, by, today).is_empty() == (by >= today)
}
