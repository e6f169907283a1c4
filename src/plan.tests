import ./backlog { Backlog }
import ./calendar { Calendar }
import ./samples { Sketch, SmallEffort, day, effort, items_from, model_left, monday }

const five_each = Effort { design: 5, building: 5, testing: 5 }

fn work(number: Int, estimate: Effort, needs: [Int] = []) -> Item {
  Item { id: Id(number), title: "work", estimate, needs: needs.map(n => Id(n)) }
}

fn slots(items: [Item], days: [Effort], today: Date = monday) -> List<Slot> {
  pour(items, Supply.new(Backlog.new(Calendar.of(monday, days)), today)).placements
    .map(each => each.slot)
}

test "one full specialty is enough to push an item to the next period" {
  items = [work(1, effort(1, 1, 4.5)), work(2, effort(1, 1, 0.51)), work(3, effort(4, 4, 0.5))]
  expect slots(items, [five_each, five_each]) == [:period(0), :period(1), :period(0)]
}

test "an item shares a period with its prerequisite, but never goes before it" {
  items = [work(1, effort(0, 4, 0)), work(2, effort(0, 4, 0)), work(3, effort(0, 1, 0), [2])]
  expect slots(items, [five_each, five_each]) == [:period(0), :period(1), :period(1)]
}

test "an item that's too large is flagged, takes no days and holds up what needs it" {
  items = [
    work(1, effort(0, 6, 0)),
    work(2, Effort {}, [1]),
    work(3, five_each),
    work(4, five_each),
  ]
  expect slots(items, [five_each]) == [:too_large, :waiting(Id(1)), :period(0), :no_room]
}

test "an item that's left out is given its own reason, and names the prerequisite at fault" {
  items = [
    work(1, five_each),
    work(2, effort(1, 0, 0), [1]),
    work(3, Effort {}, [1, 2]),
    work(4, Effort {}, [1, 3]),
    work(5, effort(6, 0, 0), [2]),
  ]
  expect slots(items, [five_each])
    == [:period(0), :no_room, :waiting(Id(2)), :waiting(Id(3)), :too_large]
}

test "an item is too large if each period is short of a different specialty" {
  expect slots([work(1, five_each)], [effort(4, 9, 9), effort(9, 9, 4)]) == [:too_large]
}

test "a period takes work until its last day is over" {
  items = [work(1, five_each)]
  expect slots(items, [five_each, five_each], day(13)) == [:period(0)]
  expect slots(items, [five_each, five_each], day(14)) == [:period(1)]
  expect slots(items, [five_each, Effort {}], day(14)) == [:too_large]
  expect slots(items, [five_each, five_each], day(28)) == [:no_room]
  expect slots(items, []) == [:no_room]
}

test "an item waits for its not-before date" {
  for (offset, slot) in [
    (11, Slot.period(0)),
    (12, Slot.period(1)),
    (13, Slot.period(1)),
    (14, Slot.period(1)),
    (26, Slot.no_room),
    (100_000, Slot.no_room),
  ] {
    item = Item { ..work(1, five_each), not_before: day(offset) }
    expect slots([item], [five_each, five_each]) == [slot]
  }
}

// This works from the spec's words, and counts days from the start instead of using the calendar.
// A period's last Friday is its twelfth day.
fn model_slots(items: [Item], days: [Effort], today: Int) -> List<Slot> {
  var found = List<Slot>()
  coming = List.filled_by(days.size, at => at).filter(at => today < 14 * (at + 1))
  for item in items {
    fits = coming.filter(at => {
      Specialty.all.all(s => model_left(item, s) <= days[at].days(s))
    })

    usable = fits.filter(at => {
      (item.not_before else monday) <= day(14 * at + 11)
        and item.needs.all(need => found[Int(need) - 1] is :period(p) and p <= at)
        and Specialty.all.all(s => {
          var total = model_left(item, s)
          for rank, slot in found {
            if slot == :period(at) { total += model_left(items[rank], s) }
          }

          total <= days[at].days(s)
        })
    })

    stuck = item.needs.first_where(need => found[Int(need) - 1] is not :period(_))
    found.push(
      if usable.first() is some(at) {
        :period(at)
      } else if fits.is_empty() and not coming.is_empty() {
        :too_large
      } else if stuck is some(need) {
        :waiting(need)
      } else {
        :no_room
      }
    )
  }

  found
}

test "plans agree with a plain model" (
  sketches: List<Sketch>,
  sizes: List<SmallEffort>,
  today: u8,
) {
  (items, days) = (items_from(sketches), sizes.map(size => size.below(9)))
  expect slots(items, days, day(today % 30)) == model_slots(items, days, today % 30)
}
