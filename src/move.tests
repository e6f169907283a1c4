import random
import ./calendar { Calendar }
import ./effort as efforts { Days }
import ./samples { Sketch, backlog_needing, day, effort, ids, items_from, monday, shop, tight }

fn start(backlog: Backlog, id: Id) -> Move { Move.new(Frozen.of(Board.new(backlog, monday)), id) }

fn Move.after(edit self, count: Int) -> List<Int> {
  @step(count)
  ids(@outcome().0.items)
}

test "each step passes one item, and stepping back puts a prerequisite back" {
  var move = start(backlog_needing([[], [], [], [2], [4], []]), 4)
  expect move.after(-1) == [1, 2, 4, 3, 5, 6]
  expect move.after(-1) == [2, 4, 1, 3, 5, 6]
  expect move.after(-1) == [2, 4, 1, 3, 5, 6]
  expect move.after(2) == [1, 2, 3, 4, 5, 6]
  expect move.after(1) == [1, 2, 3, 6, 4, 5]
  expect move.after(10) == [1, 2, 3, 6, 4, 5]
}

test "a step passes one unfinished item, and Home and End pass them all" {
  var backlog = backlog_needing([[], [], [], [], [], [4], []])
  for at in [1, 2] {
    _ = backlog.update(Item { ..backlog.items[at], finished_on: monday })
  }

  var move = start(backlog, 4)
  expect move.after(-1) == [4, 1, 2, 3, 5, 6, 7] and move.is_upward()
  move.to_bottom()
  expect move.after(0) == [1, 2, 3, 5, 7, 4, 6] and not move.is_upward()
  move.to_top()
  expect move.after(1) == [1, 2, 3, 4, 5, 6, 7]
}

test "an item stays among its own kind" {
  var backlog = backlog_needing([[], [], [1], [], [1], [5]])
  for at in 0..3 { backlog.begin(at) }

  var begun = start(backlog, 1), queued = start(backlog, 6)
  expect begun.after(10) == [2, 1, 3, 4, 5, 6] and queued.after(-10) == [1, 2, 3, 5, 6, 4]
}

test "sooner lifts an item a period at a time, and no higher than it has to" {
  var move = start(shop(), 5)
  expect move.lift_until_sooner() and move.after(0) == [1, 2, 4, 5, 3, 6]
  expect move.lift_until_sooner() and move.after(0) == [1, 4, 5, 2, 3, 6]
  expect not move.lift_until_sooner() and move.after(0) == [1, 4, 5, 2, 3, 6]
}

test "no rank helps an item that's too large" {
  var move = start(shop(), 6)
  expect not move.lift_until_sooner()
}

// At the top, #2 takes design days that #3 then lacks, and #3 leaves too few for #5 in the next
// period.
test "sooner finds a rank that gains a period, though the top doesn't" {
  var move = start(tight(3, [(0, 7), (2, 4), (4, 1), (3, 1), (2, 0)], last_needs: [2, 3]), 5)
  expect move.previewed_day() == day(39) and move.lift_until_sooner()
  expect move.after(0) == [1, 2, 3, 5, 4] and move.previewed_day() == day(25)
  expect not move.lift_until_sooner() and move.after(0) == [1, 2, 3, 5, 4]
}

test "sooner stops at the first rank that gains a period, though the next one up doesn't" {
  estimates = [(2, 2), (2, 5), (4, 2), (2, 3), (2, 6), (0, 7), (1, 4)]
  var move = start(tight(4, estimates, last_needs: [5, 6]), 7)
  expect move.lift_until_sooner() and move.after(0) == [1, 2, 3, 5, 6, 7, 4]
}

// When the preview says that the item would be delivered.
fn Move.previewed_day(self) -> Date? {
  board = Board.new(@outcome().0, monday)
  each = try board.plan.placements.first_where(placed => placed.item.id == @id)
  if each.slot is :period(at) { board.delivery_day(at) } else { none }
}

test "sooner is sooner, and one step lower isn't" (sketches: List<Sketch>) {
  var backlog = Backlog.new(Calendar.of(monday, List.filled(4, effort(4, 4, 4))))
  for item in items_from(sketches.first_items(15)) { backlog.append(item) }
  for item in backlog.items {
    var move = start(backlog, item.id)
    before = move.ready_on(move.at)
    if move.lift_until_sooner() {
      expect move.ready_on(move.at) == move.previewed_day()
      expect impact.is_later(before, move.ready_on(move.at))
      expect not impact.is_later(before, move.ready_on(move.at + 1))
    }
  }
}

// Tries `s` on an item at every place that it can reach, and compares that with stepping up.
fn check_sooner(backlog: Backlog, id: Id) {
  var move = start(backlog, id), days = List<Date?>()
  move.to_top()
  for at in 0..move.stops.size {
    current = move.previewed_day()
    lowest = days.find_last_where(above => impact.is_later(current, above))
    var lifted = copy move
    expect lifted.lift_until_sooner() == (lowest is not none)
    expect lifted.at == (lowest else at)

    days.push(current)
    move.step(1)
  }
}

// Large items, the last few with several prerequisites, so that a higher rank sometimes packs
// worse.
fn crowded(edit rng: random.Rng) -> Backlog {
  days = List.filled_by(8, _ => effort(5, Days(8 + rng.below(3)), 5))
  var backlog = Backlog.new(Calendar.of(day(-rng.below(20)), days))
  for at in 0..10 {
    needs = backlog.items.filter(_ => rng.below(if at < 7 { 20 } else { 3 }) == 0)
    is_finished = rng.below(8) == 0 and needs.all(need => need.finished_on is not none)
    var item = Item {
      id: Id(at + 1),
      title: "",
      estimate: effort(Days(rng.below(5)), Days(rng.below(9)), Days(rng.below(3))),
      needs: needs.map(need => need.id),
      not_before: if rng.below(12) == 0 { day(rng.below(50)) } else { none },
      finished_on: if is_finished { monday } else { none },
    }

    if rng.below(4) == 0 {
      item.record(day(-rng.below(20)), effort(0, 3, 0))
      item.estimate.building += 3
    }

    backlog.append(item)
  }

  for _ in 0..rng.below(6) {
    at = rng.below(10)
    if backlog.items[at].is_queued() {
      backlog.begin(at) catch :begun_first(_, _) {}
    }
  }

  backlog
}

fn under_way(backlog: Backlog) -> List<plan.Placement> {
  Board.new(backlog, monday).plan.placements.filter(each => each.item.under_way)
}

test "no move of an item that isn't under way changes the period of one that is" (seed: u64) {
  var rng = random.new(seed)
  backlog = crowded(edit rng)
  for item in backlog.items.filter(each => each.is_queued()) {
    var move = start(backlog, item.id)
    move.to_top()
    for _ in backlog.items {
      expect under_way(move.outcome().0) == under_way(backlog)
      move.step(1)
    }
  }
}

test "from any place, sooner stops at the first gain that stepping up would find" (seed: u64) {
  var rng = random.new(seed)
  for _ in 0..10 {
    backlog = crowded(edit rng)
    for item in backlog.items {
      if item.finished_on is none { check_sooner(backlog, item.id) }
    }
  }
}

// Few backlogs pack worse at a higher rank, so this draws them from around two that do.
test "the same holds where a higher rank is often worse" (is_long: Bool, nudges: [u8; 7]) {
  var backlog = if is_long {
    tight(4, [(2, 2), (2, 5), (4, 2), (2, 3), (2, 6), (0, 7), (1, 4)], last_needs: [5, 6])
  } else {
    tight(3, [(0, 7), (2, 4), (4, 1), (3, 1), (2, 0)], last_needs: [2, 3])
  }

  for at in 0..backlog.items.size {
    var item = copy backlog.items[at]
    item.estimate.building += Days(nudges[at] % 2)
    _ = backlog.update(item)
  }

  for item in backlog.items { check_sooner(backlog, item.id) }
}
