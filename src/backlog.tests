import ./item { Promise }
import ./samples {
  Sketch, backlog_needing, day, effort, ids, items_from, model_left, needs_from, record, shop,
}

// Returns the new order, and the items that were carried along.
fn after_move(needs: [List<Int>], from: Size, to: Size) -> (List<Int>, List<Int>) {
  var backlog = backlog_needing(needs)
  carried = backlog.move(from, to)
  (ids(backlog.items), ids(carried))
}

test "a lift brings prerequisites, and theirs" {
  expect after_move([[], [], [], [2], [], [4]], 5, 0) == ([2, 4, 6, 1, 3, 5], [2, 4])
}

test "a prerequisite that's already high enough stays where it is" {
  expect after_move([[], [], [], [1]], 3, 2) == ([1, 2, 4, 3], [])
}

test "an item can't pass its own prerequisite" {
  expect after_move([[], [1]], 1, 0) == ([1, 2], [1])
}

test "lowering takes dependents down, and theirs" {
  expect after_move([[], [], [1], [3], []], 0, 4) == ([2, 5, 1, 3, 4], [3, 4])
}

fn depends_on(items: [Item], item: Item, other: Item) -> Bool {
  items.any(each => item.needs.has(each.id) and (each == other or depends_on(items, each, other)))
}

test "moves agree with a plain model" (picks: List<List<u8>>, moves: List<(u8, u8)>) {
  var needs: List<List<Int>> = [[]]
  for each in picks.first_items(11) { needs.push(needs_from(each, needs.size)) }
  var backlog = backlog_needing(needs)
  for (first, second) in moves {
    before = copy backlog.items
    (from, to) = (Int(first) % before.size, Int(second) % before.size)
    moved = before[from]
    (high, low) = (min(from, to), max(from, to) + 1)
    group = before[high..low].filter(item => {
      item == moved or depends_on(before, moved, item) or depends_on(before, item, moved)
    })

    others = before[high..low].filter(item => not group.has(item))
    middle = if to < from { group + others } else { others + group }

    expect backlog.move(from, to) == group.filter(item => item != moved)
    expect backlog.items == before[..high] + middle + before[low..]
  }
}

fn Backlog.set_needs(edit self, number: Int, needs: [Int]) -> List<Int> {
  ids(@update(Item { id: Id(number), title: "Changed", needs: needs.map(n => Id(n)) }))
}

test "new prerequisites are lifted above the item, in their own order" {
  var backlog = backlog_needing([[], [], [], [], [4], []])
  expect backlog.set_needs(2, [6, 1, 5]) == [4, 5, 6]
  expect ids(backlog.items) == [1, 4, 5, 6, 2, 3] and backlog.items[4].title == "Changed"
}

test "a prerequisite's own prerequisite stays above a new one that it outranked" {
  var backlog = backlog_needing([[], [], [], [2]])
  expect backlog.set_needs(1, [3, 4]) == [2, 3, 4] and ids(backlog.items) == [2, 3, 4, 1]
}

test "a circle or an unknown prerequisite is refused, and changes nothing" {
  before = backlog_needing([[], [], [1], [3]])
  var backlog = copy before
  expect backlog.set_needs(1, [2, 4]) fails :circular(1, 4)
  expect backlog.set_needs(1, [1]) fails :circular(1, 1)
  expect backlog.set_needs(1, [2, 9]) fails :unknown(9)
  expect backlog == before
}

test "prerequisites are refused only if they'd make a circle" (changes: List<(u8, List<u8>)>) {
  var backlog = backlog_needing(List.filled(7, List<Int>()))
  for (pick, picks) in changes {
    item = copy backlog.items[pick % 7]
    needs = needs_from(picks, 7)
    is_circular = backlog.items.any(other => {
      needs.has(Int(other.id)) and (other == item or depends_on(backlog.items, other, item))
    })

    if is_circular {
      expect backlog.set_needs(Int(item.id), needs) fails :circular(_, _)
    } else {
      _ = backlog.set_needs(Int(item.id), needs)
      expect backlog.items[backlog.find(item.id)].needs == needs.map(n => Id(n))
    }

    expect ids(backlog.items).sorted() == [1, 2, 3, 4, 5, 6, 7]
  }
}

test "a new item's number is higher than any so far" {
  var backlog = backlog_needing([[], []])
  expect backlog.next_id() == 3
  backlog.append(Item { id: Id(Int.max_value()), title: "Last" })
  expect backlog.next_id() fails :out_of_ids
}

test "deleting an item leaves the others alone, and a refusal leaves them all" {
  before = backlog_needing([[], [], [1], []])
  var backlog = copy before
  expect backlog.remove(1) fails :still_needed(1, 3)
  expect backlog.remove(9) fails :unknown(9)
  expect backlog == before

  backlog.remove(2)
  backlog.remove(4)
  expect backlog.items == [before.items[0], before.items[2]] and backlog.next_id() == 5
}

test "an edit lifts what the item now depends on, and leaves the rest in their order" (
  changes: List<(u8, List<u8>)>,
) {
  var backlog = backlog_needing(List.filled(7, List<Int>()))
  for (pick, picks) in changes {
    (before, at) = (copy backlog.items, Int(pick % 7))
    item = Item { ..before[at], title: "Changed", needs: needs_from(picks, 7).map(n => Id(n)) }
    lifted = backlog.update(item) catch :circular(_, _) {
      expect backlog.items == before
      continue
    }

    needed = before[at + 1..].filter(other => depends_on(before, item, other))
    rest = before[at + 1..].filter(other => not needed.has(other))
    expect lifted == needed
    expect backlog.items == before[..at] + lifted + [item] + rest
  }
}

test "a record replaces the one for its day, and all zeros removes it" {
  var backlog = shop()
  record(edit backlog, 3, day(1), effort(1, 5, 0))
  record(edit backlog, 3, day(0), effort(1, 0.25, 0))
  record(edit backlog, 3, day(1), effort(0, 7, 3))
  expect backlog.items[2].days_left() == effort(1, 0.75, 0)

  for offset in 0..3 { record(edit backlog, 3, day(offset), Effort {}) }
  expect backlog == shop()
}

test "neither a record nor an estimate can make the days left negative" {
  var backlog = shop()
  record(edit backlog, 3, day(0), effort(2, 5, 0))
  before = copy backlog
  expect record(edit backlog, 3, day(1), effort(0, 3.01, 0)) fails :overworked(3, :building)
  expect record(edit backlog, 3, day(0), effort(0, 0, 4)) fails :overworked(3, :testing)
  expect backlog.update(Item { ..before.items[2], estimate: effort(1.99, 8, 3) }) fails :overworked(
    3,
    :design,
  )
  expect backlog == before
}

test "a begun item stays below its finished prerequisite, and passes no more than it has to" {
  var backlog = backlog_needing([[], [], [], [], [3]])
  for at in [0, 2] {
    _ = backlog.update(Item { ..backlog.items[at], finished_on: day(0) })
  }

  backlog.begin(4)
  expect ids(backlog.items) == [1, 3, 5, 2, 4]
  backlog.requeue(2)
  expect ids(backlog.items) == [1, 3, 5, 2, 4]
}

type Work = begin_or_pause(u8) | finish_or_reopen(u8)

// The model has just the unfinished items' order, in two lists.
test "beginning, pausing and reopening agree with a plain model" (
  picks: [List<u8>; 6],
  steps: List<Work>,
) {
  needs = List.filled_by(6, at => needs_from(picks[at].filter(pick => pick % 3 == 1), at))
  var backlog = backlog_needing(needs), begun = List<Int>(), queued = ids(backlog.items)
  for step in steps {
    id = match step {
      :begin_or_pause(pick) | :finish_or_reopen(pick) => Int(pick) % 6 + 1
    }

    (at, before) = (backlog.find(Id(id)), copy backlog)
    is_finished = not (begun + queued).has(id)
    if step is :finish_or_reopen(_) and not is_finished {
      if needs[id - 1].any(need => (begun + queued).has(need)) { continue }
      _ = backlog.update(Item { ..backlog.items[at], finished_on: day(0), under_way: false })
      begun.retain(other => other != id)
      queued.retain(other => other != id)
    } else if queued.has(id) {
      if needs[id - 1].any(need => queued.has(need)) {
        expect backlog.begin(at) fails :begun_first(_, _)
      } else {
        backlog.begin(at)
        begun.push(id)
        queued.retain(other => other != id)
      }
    } else if before.items.any(other => other.needs.has(Id(id)) and not queued.has(Int(other.id))) {
      expect backlog.requeue(at) fails :begun_first(_, _) | :finished_first(_, _)
    } else {
      backlog.requeue(at)
      begun.retain(other => other != id)
      queued.insert(ids(before.items[..at]).count(other => queued.has(other)), id)
    }

    expect ids(backlog.items.filter(item => item.finished_on is none)) == begun + queued
    expect ids(backlog.items.filter(item => item.under_way)) == begun
  }
}

test "a split halves the days left, and the original keeps its records and its promise" {
  var backlog = shop()
  promise = Promise { by: day(41), to: "Acme" }
  _ = backlog.update(Item { ..backlog.items[4], not_before: day(14), promise })
  record(edit backlog, 5, day(0), effort(1, 0.95, 0))
  before = copy backlog.items
  expect backlog.split(4) == 7

  first = Item {
    id: 7,
    title: "Export (1)",
    estimate: effort(0, 1.02, 0.25),
    needs: [4],
    not_before: day(14),
  }

  second = Item { ..before[4], title: "Export (2)", estimate: effort(1, 1.98, 0.25), needs: [4, 7] }
  expect backlog.items == before[..4] + [first, second, before[5]] and backlog.next_id() == 8
}

test "a split is refused, and changes nothing, with too few days left or no number to give" {
  var backlog = shop()
  record(edit backlog, 1, day(0), each(effort(2, 5, 2), effort(1.99, 4.99, 1.99)))
  var before = copy backlog
  expect backlog.split(0) fails :too_small(1)
  expect backlog == before

  backlog.retire_ids(Int.max_value())
  before = copy backlog
  expect backlog.split(1) fails :out_of_ids
  expect backlog == before
}

test "splits lose no days, and leave the other items alone" (
  sketches: [Sketch; 4],
  picks: List<u8>,
) {
  var backlog = Backlog.new(Calendar.new(day(0)))
  for item in items_from(sketches) { backlog.append(item) }
  backlog.begin(0)
  for pick in picks {
    before = copy backlog.items
    at = Int(pick) % before.size
    if Specialty.all.all(specialty => model_left(before[at], specialty) < 0.02) {
      expect backlog.split(at) fails :too_small(_)
      continue
    }

    expect backlog.split(at) == Id(before.size + 1)
    (first, second) = (backlog.items[at], backlog.items[at + 1])
    expect backlog.items == before[..at] + [first, second] + before[at + 1..]
    expect first.under_way == before[at].under_way and second.under_way == first.under_way
    for specialty in Specialty.all {
      (early, late) = (model_left(first, specialty), model_left(second, specialty))
      expect early + late == model_left(before[at], specialty) and early <= late <= early + 0.01
    }
  }
}
