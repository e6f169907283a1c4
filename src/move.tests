import ./samples { backlog_needing, ids, monday }

fn start(backlog: Backlog, id: Id) -> Move { Move.new(Frozen.of(Board.new(backlog, monday)), id) }

fn Move.after(edit self, count: Int) -> List<Int> {
  @step(count)
  ids(@outcome().0.items)
}

test "each step passes one item, and stepping back puts a prerequisite back" {
  var move = start(backlog_needing([[], [], [], [2], [4], []]), 4)
  expect move.after(-1) == [1, 2, 4, 3, 5, 6]
  expect move.after(-1) == [2, 4, 1, 3, 5, 6]
  expect move.after(-1) == [2, 4, 1, 3, 5, 6]
  expect move.after(2) == [1, 2, 3, 4, 5, 6]
  expect move.after(1) == [1, 2, 3, 6, 4, 5]
  expect move.after(10) == [1, 2, 3, 6, 4, 5]
}
