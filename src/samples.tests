// Backlogs for tests.
import ./backlog { Backlog }
import ./item { Id, Item }

pub fn ids(items: [Item]) -> List<Int> { items.map(item => Int(item.id)) }

// The items are numbered from 1, and each has the given prerequisites.
pub fn backlog_needing(needs: [List<Int>]) -> Backlog {
  var backlog = Backlog.new()
  for at, numbers in needs {
    backlog.append(Item { id: Id(at + 1), title: "Item {at + 1}", needs: numbers.map(n => Id(n)) })
  }

  backlog
}

// Turns generated numbers into the prerequisites of the item at this position.
pub fn needs_from(picks: [u8], at: Size) -> List<Int> {
  if at == 0 {
    []
  } else {
    Set.of(picks.first_items(2).map(pick => Int(pick) % at + 1)).keys()
  }
}
