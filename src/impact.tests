import ./effort { Effort }
import ./item { Promise }
import ./samples { day, monday, shop_with_promises }

fn ids_at(board: Board, ranks: [Size]) -> List<Int> {
  ranks.map(rank => Int(board.plan.placements[rank].item.id))
}

test "a lift reports what it pushes out, and undoing it the opposite" {
  before = Board.new(shop_with_promises(), monday)
  var backlog = shop_with_promises()
  carried = backlog.move(4, 0)
  after = Board.new(backlog, monday)

  lift = compare(before, after, "Lifted #5", carried)
  expect ids_at(after, lift.carried) == [4]
    and lift.was.get(3) == :period(1)
    and not lift.was.has(1)
  expect ids_at(after, lift.sooner) == [4, 5] and ids_at(after, lift.later) == [2, 3]
  expect ids_at(after, lift.broken) == [2, 3] and lift.mended == []

  back = compare(after, before, "Undid it", [])
  expect ids_at(before, back.later) == [4, 5] and ids_at(before, back.mended) == [2, 3]
}

test "an item that falls out of the plan is later, and one that was already out isn't" {
  before = Board.new(shop_with_promises(), monday)
  var backlog = shop_with_promises()
  backlog.set_period(2, day(28), Effort {})
  after = Board.new(backlog, monday)
  expect ids_at(after, compare(before, after, "Edited P3", []).later) == [5]
  expect ids_at(before, compare(after, before, "Undid it", []).sooner) == [5]
}

test "moving the calendar delays items that stay in their period" {
  var backlog = shop_with_promises()
  backlog.set_period(0, day(1), backlog.calendar.periods[0].days)
  delay =
    compare(Board.new(shop_with_promises(), monday), Board.new(backlog, monday), "Edited P1", [])
  expect delay.later == [0, 1, 2, 3, 4] and delay.broken == [1, 2]
}

// What it does to #2's promise, which has slipped, to give it this one instead.
fn after_repromising(promise: Promise?) -> Impact {
  var backlog = shop_with_promises()
  before = Board.new(backlog, day(14))
  _ = backlog.update(Item { ..backlog.items[1], promise })
  compare(before, Board.new(backlog, day(14)), "Edited #2", [])
}

test "a slipped promise is mended by a date that the plan meets, and not by withdrawing it" {
  expect after_repromising(Promise { by: day(25) }).mended == [1]
  expect after_repromising(each(none, some(Promise { by: day(24) })))
    == Impact { summary: "Edited #2" }
}

test "a new item's promise can be broken from the start, but the item isn't pushed out" {
  var backlog = shop_with_promises()
  backlog.append(Item { id: 7, title: "Rushed", promise: Promise { by: day(10) } })
  (before, after) = (Board.new(shop_with_promises(), monday), Board.new(backlog, monday))
  expect compare(before, after, "Added #7", []) == Impact { summary: "Added #7", broken: [6] }
  expect compare(after, before, "Undid it", []) == Impact { summary: "Undid it" }
}

test "a promise that had already slipped isn't broken again by a longer delay" {
  before = Board.new(shop_with_promises(), day(14))
  impact = compare(before, Board.new(shop_with_promises(), day(28)), "A new day began", [])
  expect impact.later == [0, 1, 2, 3] and impact.broken == []
}

test "an item is sooner or later only if its delivery day changes" {
  var backlog = shop_with_promises()
  friday = Board.new(backlog, day(11))
  expect compare(friday, Board.new(backlog, day(12)), "", []).later == [0, 1]

  backlog.set_period(0, day(each(-1, -2)), backlog.calendar.periods[0].days)
  expect compare(friday, Board.new(backlog, day(11)), "", []) == Impact {}
}
