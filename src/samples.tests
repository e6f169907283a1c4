// Backlogs for tests, and the helpers that several files of tests use.
import time { Date }
import ./backlog { Backlog }
import ./calendar { Calendar }
import ./effort { Days, Effort, Specialty }
import ./item { Id, Item, Promise }

pub const example: [u8] = embed "../example.json"

// Takes the rules out of a screen's text, and shortens each run of spaces to one.
pub fn squeeze(screen: Str) -> Text {
  screen.lines().map(line => line.replace("━", "").words().list().join(" ")).join("\n")
}

// The first period of each sample starts on this Monday.
pub const monday = Date { year: 2027, month: 1, day: 4 }

pub fn day(offset: Int) -> Date { monday.plus_days(offset) else panic("that's no date") }

pub fn effort(design: Days, building: Days, testing: Days) -> Effort {
  Effort { design, building, testing }
}

// Generated amounts are small, so that items often fill a period exactly.
pub data SmallEffort { design: u8, building: u8, testing: u8 }

pub fn SmallEffort.below(self, limit: u8) -> Effort {
  effort(Days(@design % limit), Days(@building % limit), Days(@testing % limit))
}

pub data Sketch {
  estimate: SmallEffort,
  needs: List<u8>,
  not_before: u8?,
  promised_by: u8?,
  worked: (u8, SmallEffort)?,
}

// Gives an item these records, from a week before the first period on, and adds their days to its
// estimate.
pub fn with_history(take item: Item, history: [(u8, SmallEffort)]) -> Item {
  for (offset, days) in history { item.record(day(Int(offset % 64) - 7), days.below(3)) }
  for each in copy item.records {
    item.estimate.design += each.days.design
    item.estimate.building += each.days.building
    item.estimate.testing += each.days.testing
  }

  item
}

// An item's days left, from the spec's words.
pub fn model_left(item: Item, specialty: Specialty) -> Days {
  item.estimate.days(specialty) - item.records.sum(each => each.days.days(specialty))
}

pub fn record(edit backlog: Backlog, id: Id, on: Date, days: Effort) {
  var item = copy backlog.items[backlog.find(id)]
  item.record(on, days)
  _ = backlog.update(item)
}

pub fn items_from(sketches: [Sketch]) -> List<Item> {
  var items = List<Item>()
  for at, sketch in sketches {
    item = Item {
      id: Id(at + 1),
      title: "Item {at + 1}",
      estimate: sketch.estimate.below(4),
      needs: needs_from(sketch.needs, at).map(n => Id(n)),
      not_before: sketch.not_before.map(offset => day(offset % 50)),
      promise: sketch.promised_by.map(offset => Promise { by: day(offset % 60), to: "Acme" }),
    }

    items.push(if sketch.worked is some(once) { with_history(item, [once]) } else { item })
  }

  items
}

pub fn ids(items: [Item]) -> List<Int> { items.map(item => Int(item.id)) }

// The items are numbered from 1, and each has the given prerequisites.
pub fn backlog_needing(needs: [List<Int>]) -> Backlog {
  var backlog = Backlog.new(Calendar.new(monday))
  for at, numbers in needs {
    backlog.append(Item { id: Id(at + 1), title: "Item {at + 1}", needs: numbers.map(n => Id(n)) })
  }

  backlog
}

// Turns generated numbers into the prerequisites of the item at this position.
pub fn needs_from(picks: [u8], at: Size) -> List<Int> {
  if at == 0 {
    []
  } else {
    Set.of(picks.first_items(2).map(pick => Int(pick) % at + 1)).keys()
  }
}

// Three periods of 4, 10 and 5 days. #1 and #2 fill the first, #3 and #4 the second, and #5 goes in
// the third. #6 is too large.
pub fn shop() -> Backlog {
  var backlog = Backlog.new(Calendar.of(monday, List.filled(3, effort(4, 10, 5))))
  backlog.append(Item { id: 1, title: "Checkout", estimate: effort(2, 5, 2) })
  backlog.append(Item { id: 2, title: "Gift cards", estimate: effort(1, 5, 2) })
  backlog.append(Item { id: 3, title: "Search", estimate: effort(2, 8, 3) })
  backlog.append(Item { id: 4, title: "Audit log", estimate: effort(0, 2, 1) })
  backlog.append(Item { id: 5, title: "Export", estimate: effort(1, 3, 0.5), needs: [4] })
  backlog.append(Item { id: 6, title: "Rewrite", estimate: effort(3, 40, 5) })
  backlog
}

// The shop, with #2 promised for the end of the first period and #3 for the end of the second.
pub fn shop_with_promises() -> Backlog {
  var backlog = shop()
  _ = backlog.update(Item { ..backlog.items[1], promise: Promise { by: day(13), to: "Acme" } })
  _ = backlog.update(Item { ..backlog.items[2], promise: Promise { by: day(27) } })
  backlog
}

// So many periods of 5 design and 10 build days, and items with these design and build estimates.
pub fn tight(periods: Size, estimates: [(Int, Int)], last_needs: [Id]) -> Backlog {
  var backlog = Backlog.new(Calendar.of(monday, List.filled(periods, effort(5, 10, 0))))
  for at, (design, building) in estimates {
    backlog.append(Item {
      id: Id(at + 1),
      title: "Item {at + 1}",
      estimate: effort(Days(design), Days(building), 0),
      needs: if at == estimates.size - 1 { last_needs } else { [] },
    })
  }

  backlog
}
