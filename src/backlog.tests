import ./samples { backlog_needing, ids, needs_from }

// Returns the new order, and the items that were carried along.
fn after_move(needs: [List<Int>], from: Size, to: Size) -> (List<Int>, List<Int>) {
  var backlog = backlog_needing(needs)
  carried = backlog.move(from, to)
  (ids(backlog.items), ids(carried))
}

test "a lift brings prerequisites, and theirs" {
  expect after_move([[], [], [], [2], [], [4]], 5, 0) == ([2, 4, 6, 1, 3, 5], [2, 4])
}

test "a prerequisite that's already high enough stays where it is" {
  expect after_move([[], [], [], [1]], 3, 2) == ([1, 2, 4, 3], [])
}

test "an item can't pass its own prerequisite" {
  expect after_move([[], [1]], 1, 0) == ([1, 2], [1])
}

test "lowering takes dependents down, and theirs" {
  expect after_move([[], [], [1], [3], []], 0, 4) == ([2, 5, 1, 3, 4], [3, 4])
}

fn depends_on(items: [Item], item: Item, other: Item) -> Bool {
  items.any(each => item.needs.has(each.id) and (each == other or depends_on(items, each, other)))
}

test "moves agree with a plain model" (picks: List<List<u8>>, moves: List<(u8, u8)>) {
  var needs: List<List<Int>> = [[]]
  for each in picks.first_items(11) { needs.push(needs_from(each, needs.size)) }
  var backlog = backlog_needing(needs)
  for (first, second) in moves {
    before = copy backlog.items
    (from, to) = (Int(first) % before.size, Int(second) % before.size)
    moved = before[from]
    (high, low) = (min(from, to), max(from, to) + 1)
    group = before[high..low].filter(item => {
      item == moved or depends_on(before, moved, item) or depends_on(before, item, moved)
    })

    others = before[high..low].filter(item => not group.has(item))
    middle = if to < from { group + others } else { others + group }

    expect backlog.move(from, to) == group.filter(item => item != moved)
    expect backlog.items == before[..high] + middle + before[low..]
  }
}
