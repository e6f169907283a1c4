// The days that unfinished work can be poured into.
part proofs/supply

import time { Date }
import ./calendar { Calendar, Period }
import ./effort { Amount, Days, Effort, Specialty, Total }
import ./item { Item, Record, has_valid_records, remaining, worked }

// The work that was recorded or finished during a period.
pub data Spent { design: Total, building: Total, testing: Total }

pub fn Spent.total(self, specialty: Specialty) -> Total {
  match specialty {
    :design => @design
    :building => @building
    :testing => @testing
  }
}

pub type Supply {
  pub readonly periods: List<Period>,
  // Each period's days, less those that are used. Without that, recording days or finishing an item
  // would hand them out a second time.
  pub readonly free: List<Effort>,
  pub readonly used: List<Spent>,
  pub readonly today: Date,
}
  claim @free.size == @periods.size and @used.size == @periods.size
  claim every at, period in @periods { @free[at].fits_in(period.days) }

// The work that was done during a period, in hundredths of a day. `deleted` is the work of items
// that have been deleted.
pub spec fn spent(items: [Item], deleted: [Record], period: Period, specialty: Specialty) -> Int {
  items.sum(item => charged(item, period.first_day, period.last_day, specialty))
    + recorded(deleted, period.first_day, period.last_day, specialty)
}

// An item's records for these days, and its days left if it was finished on one of them.
pub spec fn charged(item: Item, first: Date, last: Date, specialty: Specialty) -> Int {
  recorded(item.records, first, last, specialty)
    + if item.finished_on is some(day) and first <= day <= last {
      remaining(item, specialty)
    } else {
      0
    }
}

pub spec fn recorded(records: [Record], first: Date, last: Date, specialty: Specialty) -> Int {
  records.sum(record => if first <= record.day <= last {
    record.days.days(specialty).units
  } else {
    0
  })
}

// Every day of an item's estimate is counted once: as worked, or else as finished or left. Only
// work that was done outside the calendar is charged to no period.
pub proof fn each_day_is_counted_once(item: Item, calendar: Calendar, specialty: Specialty) {
  require has_valid_records(item) and calendar.periods.size > 0

  spec (first, last) = (calendar.start, calendar.periods[calendar.periods.size - 1].last_day)
  spec poured = if item.finished_on is none { remaining(item, specialty) } else { 0 }
  spec counted = charged_to(calendar.periods, item, specialty) + poured

  claim counted <= item.estimate.days(specialty).units
  claim if (every record in item.records { first <= record.day <= last })
      and (if item.finished_on is some(day) { first <= day <= last }) {
    counted == item.estimate.days(specialty).units
  }

  charges_add_up(calendar, calendar.periods.size, item, specialty)
}

pub spec fn charged_to(periods: [Period], item: Item, specialty: Specialty) -> Int {
  periods.sum(period => charged(item, period.first_day, period.last_day, specialty))
}

pub spec fn is_free(free: Effort, period: Period, items: [Item], deleted: [Record]) -> Bool {
  every specialty: Specialty {
    free.days(specialty).units
      == max(period.days.days(specialty).units - spent(items, deleted, period, specialty), 0)
  }
}

pub spec fn is_spent(used: Spent, period: Period, items: [Item], deleted: [Record]) -> Bool {
  every specialty: Specialty {
    used.total(specialty) == spent(items, deleted, period, specialty)
  }
}

pub fn Supply.new(calendar: Calendar, items: [Item], deleted: [Record], today: Date) -> Supply {
  claim result.periods == calendar.periods and result.today == today
  claim every at, period in calendar.periods { is_free(result.free[at], period, items, deleted) }
  claim every at, period in calendar.periods { is_spent(result.used[at], period, items, deleted) }

  periods = calendar.periods
  used = work_done(calendar, items, deleted)
  free = List.filled_by(periods.size, at => free_days(periods[at].days, used[at]))
  Supply { periods, free, used, today }
}

fn work_done(calendar: Calendar, items: [Item], deleted: [Record]) -> List<Spent> {
  claim result.size == calendar.periods.size
  claim every at, period in calendar.periods { is_spent(result[at], period, items, deleted) }

  var used = List.filled(calendar.periods.size, Spent { design: 0, building: 0, testing: 0 })
  for seen, item in items {
    invariant used.size == calendar.periods.size
    invariant every at, period in calendar.periods { is_spent(used[at], period, items[..seen], []) }

    for count, record in item.records {
      invariant used.size == calendar.periods.size
      invariant every at, period in calendar.periods {
        every specialty: Specialty {
          used[at].total(specialty)
            == spent(items[..seen], [], period, specialty)
              + recorded(item.records[..count], period.first_day, period.last_day, specialty)
        }
      }

      charge(edit used, calendar, record.day, record.days)
    }

    if item.finished_on is some(day) { charge(edit used, calendar, day, item.days_left()) }
  }

  for seen, record in deleted {
    invariant used.size == calendar.periods.size
    invariant every at, period in calendar.periods {
      is_spent(used[at], period, items, deleted[..seen])
    }

    charge(edit used, calendar, record.day, record.days)
  }

  used
}

fn charge(edit used: List<Spent>, calendar: Calendar, day: Date, days: Effort) {
  edit work = used[calendar.period_of(day) else return]
  work.design += days.design.units
  work.building += days.building.units
  work.testing += days.testing.units
}

fn free_days(days: Effort, work: Spent) -> Effort {
  claim result.fits_in(days) and every specialty: Specialty {
    result.days(specialty).units == max(days.days(specialty).units - work.total(specialty), 0)
  }

  Effort {
    design: days_left(days.design, work.design),
    building: days_left(days.building, work.building),
    testing: days_left(days.testing, work.testing),
  }
}

fn days_left(days: Days, work: Total) -> Days { Amount.units(Int(max(days.units - work, 0))) }
