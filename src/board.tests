import ./effort as efforts { Amount, Effort }
import ./item { Item }
import ./samples { SmallEffort, day, effort, model_left, monday, record, shop, with_history }

fn Board.all_taken(self, at: Size) -> Effort {
  days = Specialty.all.map(specialty => Amount.units(Int(@taken(at, specialty))))
  effort(days[0], days[1], days[2])
}

// The days that are taken in the first two periods, once #3 has been finished on this day.
fn taken_if_finished(offset: Int) -> (Effort, Effort) {
  var backlog = shop()
  _ = backlog.update(Item { ..backlog.items[2], finished_on: day(offset) })
  board = Board.new(backlog, day(14))
  (board.all_taken(0), board.all_taken(1))
}

test "finished work is charged to the period that it was finished in, up to its last day" {
  expect taken_if_finished(each(0, 13)) == (effort(2, 8, 3), effort(3, 10, 4))
  expect taken_if_finished(each(14, 27)) == (Effort {}, effort(2, 10, 4))
  expect taken_if_finished(each(-1, 42, 100_000)) == (Effort {}, effort(3, 10, 4))
}

test "a period that finished work has overrun shows the true total, and takes no more of that work" {
  var backlog = shop()
  _ = backlog.update(Item { ..backlog.items[5], finished_on: monday })
  board = Board.new(backlog, monday)
  expect board.all_taken(0) == effort(3, 40, 5) and board.all_taken(1) == effort(3, 10, 4)
  expect board.plan.placements.all(each => each.slot != :period(0))
}

test "a record is charged to the period that holds its day, if any" {
  (offset, first, second) =
    each((-1, 0, 0), (0, 1, 0), (13, 1, 0), (14, 0, 1), (27, 0, 1), (100_000, 0, 0))
  var backlog = shop()
  record(edit backlog, 6, day(offset), effort(1, 0, 0))
  board = Board.new(backlog, day(28))
  expect board.taken(0, :design) == 100 * first and board.taken(1, :design) == 100 * second
  expect board.all_taken(2) == effort(3, 10, 4)
}

test "an item with no days left stays in the plan, even in a period that it has overrun" {
  var backlog = shop()
  record(edit backlog, 6, monday, effort(3, 40, 5))
  board = Board.new(backlog, monday)
  expect board.plan.placements[5].slot == :period(0) and board.is_overrun(0, :building)
}

test "a period's days are those that were worked, finished or planned in it, deleted or not" (
  histories: [List<(u8, SmallEffort)>; 6],
  finished: List<u8>,
  deleted: [Bool; 6],
  today: u8,
) {
  var backlog = shop()
  for at, history in histories {
    _ = backlog.update(Item {
      ..with_history(backlog.items[at], history.first_items(4)),
      finished_on: finished.get(at).map(offset => day(Int(offset % 64) - 7)),
    })
  }

  items = copy backlog.items
  for at, item in reverse items {
    if deleted[at] {
      backlog.remove(item.id) catch :still_needed(_, _) {}
    }
  }

  board = Board.new(backlog, day(today % 45))
  for at in 0..3 {
    (first, last) = (day(14 * at), day(14 * at + 13))
    here = board.plan.placements.filter(each => each.slot == :period(at)).map(each => each.item)
      + items.filter(item => item.finished_on is some(on) and first <= on <= last)
    records = items.flat_map(item => item.records).filter(each => first <= each.day <= last)
    for specialty in Specialty.all {
      expect board.all_taken(at).days(specialty)
        == here.sum(item => model_left(item, specialty))
          + records.sum(each => each.days.days(specialty))
    }
  }
}
