// One piece of work.
import time { Date }
import ./effort { Effort, Specialty }

// The number that an item is known by, as in #12. It stays the same when the item's rank changes.
pub type Id = distinct Int where it >= 1

// `to` names the customer, and may be empty.
pub data Promise { by: Date, to: Text = "" }

// The days of work that an item was given on one day.
pub data Record { day: Date, days: Effort }

pub data Item {
  id: Id,
  title: Text,
  estimate: Effort = Effort {},
  // The item's prerequisites.
  needs: List<Id> = [],
  // The item can't go in a period whose last Monday to Friday is before this.
  not_before: Date? = none,
  promise: Promise? = none,
  finished_on: Date? = none,
  // In no particular order.
  records: List<Record> = [],
  under_way: Bool = false,
}

// Neither finished nor under way.
pub fn Item.is_queued(self) -> Bool { @finished_on is none and not @under_way }

// Whether both are unfinished, and both or neither are under way.
pub fn Item.is_same_kind(self, other: Item) -> Bool {
  @finished_on is none and other.finished_on is none and @under_way == other.under_way
}

// What these records add up to, in hundredths of a day.
pub spec fn worked(records: [Record], specialty: Specialty) -> Int {
  records.sum(record => record.days.days(specialty).units)
}

// No record is empty, no day has two, and together they're within the estimate.
pub spec fn has_valid_records(item: Item) -> Bool {
  opaque
  (every at, record in item.records {
    record.days != Effort {} and every other in item.records[..at] { other.day != record.day }
  })
    and every specialty: Specialty {
      worked(item.records, specialty) <= item.estimate.days(specialty).units
    }
}

// The estimate less the records, in hundredths of a day. In a backlog, they never exceed it.
pub spec fn remaining(item: Item, specialty: Specialty) -> Int {
  max(item.estimate.days(specialty).units - worked(item.records, specialty), 0)
}

// What the plan pours, and what finishing the item charges.
pub fn Item.days_left(self) -> Effort {
  claim every specialty: Specialty { result.days(specialty).units == remaining(self, specialty) }

  var left = @estimate
  for record in @records { left = left.less(record.days) }
  left
}

// What an item spent between two dates, in hundredths of a day: its records for those days, and its
// days left if it was finished on one of them.
pub spec fn charged(item: Item, first: Date, last: Date, specialty: Specialty) -> Int {
  recorded(item.records, first, last, specialty)
    + if item.finished_on is some(day) and first <= day <= last {
      remaining(item, specialty)
    } else {
      0
    }
}

// What the records for the days between two dates add up to.
pub spec fn recorded(records: [Record], first: Date, last: Date, specialty: Specialty) -> Int {
  records.sum(record => if first <= record.day <= last {
    record.days.days(specialty).units
  } else {
    0
  })
}

// The days that have been spent on it, each with its date.
pub fn Item.spent_days(self) -> List<Record> {
  claim every first: Date, last: Date, specialty: Specialty {
    recorded(result, first, last, specialty) == charged(self, first, last, specialty)
  }

  day = @finished_on else return @records
  days = @days_left()
  if days == Effort {} { @records } else { @records + [Record { day, days }] }
}

// Half of its days left would round down to nothing in every specialty.
pub spec fn is_too_small(item: Item) -> Bool {
  every specialty: Specialty { remaining(item, specialty) < 2 }
}

// The first takes half of the days left, and the second is the whole with the rest of them.
pub spec fn are_halves(first: Item, second: Item, whole: Item) -> Bool {
  first.title == whole.title + " (1)"
    and first.needs == whole.needs
    and first.not_before == whole.not_before
    and first.under_way == whole.under_way
    and first.promise is none
    and first.finished_on is none
    and first.records.is_empty()
    and second.title == whole.title + " (2)"
    and second.needs == whole.needs + [first.id]
    and second
      == Item { ..whole, title: second.title, needs: second.needs, estimate: second.estimate }
    and every specialty: Specialty {
      remaining(first, specialty) == remaining(whole, specialty) / 2
        and first.estimate.days(specialty).units + second.estimate.days(specialty).units
          == whole.estimate.days(specialty).units
    }
}

// The first half is a new item with this id, and the second is what becomes of this one. There are
// none if the first would have no days.
pub fn Item.halves(self, id: Id) -> (Item, Item)? {
  claim (result is none) == is_too_small(self)
  claim if result is some((first, second)) { first.id == id and are_halves(first, second, self) }
  claim if result is some((first, second)) and has_valid_records(self) {
    has_valid_records(first) and has_valid_records(second)
  }

  days = @days_left().half()
  if days == Effort {} { return none }

  first = Item {
    id,
    title: "{@title} (1)",
    estimate: days,
    needs: @needs,
    not_before: @not_before,
    // Work that's under way can't need a queued item, or rank below one.
    under_way: @under_way,
  }

  (
    first,
    Item { ..self, title: "{@title} (2)", estimate: @estimate.less(days), needs: @needs + [id] },
  )
}

pub fn days_on(records: [Record], day: Date) -> Effort {
  records.first_where(each => each.day == day)?.days else Effort {}
}

// Replaces the record for this day. All zeros removes it.
pub fn Item.record(edit self, day: Date, days: Effort) {
  claim identical(self, Item { ..old self, records: @records })
  claim every each: Record {
    @records.has(each)
      == if each.day == day {
        each.days == days and days != Effort {}
      } else {
        (old @records).has(each)
      }
  }

  @records.retain(each => each.day != day)
  if days != Effort {} { @records.push(Record { day, days }) }
}
