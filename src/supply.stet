// The days that unfinished work can be poured into.
part proofs/supply

import time { Date }
import ./backlog { Backlog, spent }
import ./calendar { Calendar, Period }
import ./effort { Amount, Days, Effort, Specialty, Total }
import ./item { Item, Record, charged, has_valid_records, recorded, remaining }

// The days that were spent during a period, by recording them or by finishing an item.
pub data Spent { design: Total, building: Total, testing: Total }

pub fn Spent.total(self, specialty: Specialty) -> Total {
  match specialty {
    :design => @design
    :building => @building
    :testing => @testing
  }
}

pub type Supply {
  pub readonly periods: List<Period>,
  // Each period's days, less those that are spent. Without that, recording days or finishing an
  // item would hand them out a second time.
  pub readonly free: List<Effort>,
  pub readonly spent: List<Spent>,
  pub readonly today: Date,
}
  claim @free.size == @periods.size and @spent.size == @periods.size
  claim every at, period in @periods { @free[at].fits_in(period.days) }

// Every day of an item's estimate is counted once: as worked, or else as finished or left. Only
// days that were spent outside the calendar are charged to no period.
pub proof fn each_day_is_counted_once(item: Item, calendar: Calendar, specialty: Specialty) {
  require has_valid_records(item) and calendar.periods.size > 0

  spec (first, last) = (calendar.start, calendar.periods[calendar.periods.size - 1].last_day)
  spec poured = if item.finished_on is none { remaining(item, specialty) } else { 0 }
  spec counted = charged_to(calendar.periods, item, specialty) + poured

  claim counted <= item.estimate.days(specialty).units
  claim if (every record in item.records { first <= record.day <= last })
      and (if item.finished_on is some(day) { first <= day <= last }) {
    counted == item.estimate.days(specialty).units
  }

  charges_add_up(calendar, calendar.periods.size, item, specialty)
}

pub spec fn charged_to(periods: [Period], item: Item, specialty: Specialty) -> Int {
  periods.sum(period => charged(item, period.first_day, period.last_day, specialty))
}

pub spec fn is_free(free: Effort, period: Period, backlog: Backlog) -> Bool {
  every specialty: Specialty {
    free.days(specialty).units
      == max(period.days.days(specialty).units - spent(backlog, period, specialty), 0)
  }
}

pub spec fn is_spent(totals: Spent, period: Period, backlog: Backlog) -> Bool {
  every specialty: Specialty { totals.total(specialty) == spent(backlog, period, specialty) }
}

pub fn Supply.new(backlog: Backlog, today: Date) -> Supply {
  claim result.periods == backlog.calendar.periods and result.today == today
  claim every at, period in result.periods { is_free(result.free[at], period, backlog) }
  claim every at, period in result.periods { is_spent(result.spent[at], period, backlog) }

  periods = backlog.calendar.periods
  totals = total_by_period(backlog)
  free = List.filled_by(periods.size, at => free_days(periods[at].days, totals[at]))
  Supply { periods, free, spent: totals, today }
}

// Gathering all the days in one list first would slow a large backlog's previews.
fn total_by_period(backlog: Backlog) -> List<Spent> {
  spec periods = backlog.calendar.periods

  claim result.size == periods.size
  claim every at, period in periods { is_spent(result[at], period, backlog) }

  var totals =
    List.filled(backlog.calendar.periods.size, Spent { design: 0, building: 0, testing: 0 })
  charge(edit totals, backlog.calendar, backlog.spent_on_deleted)
  for seen, item in backlog.items {
    invariant every at, period in periods {
      every specialty: Specialty {
        totals[at].total(specialty)
          == recorded(backlog.spent_on_deleted, period.first_day, period.last_day, specialty)
            + backlog.items[..seen].sum(
              each => charged(each, period.first_day, period.last_day, specialty)
            )
      }
    }

    charge(edit totals, backlog.calendar, item.spent_days())
  }

  totals
}

fn charge(edit totals: List<Spent>, calendar: Calendar, spent_days: [Record]) {
  proved require totals.size == calendar.periods.size
  claim is_charged(old totals, totals, calendar, spent_days)

  for seen, record in spent_days {
    invariant is_charged(old totals, totals, calendar, spent_days[..seen])

    edit total = totals[calendar.period_of(record.day) else continue]
    total.design += record.days.design.units
    total.building += record.days.building.units
    total.testing += record.days.testing.units
  }
}

spec fn is_charged(before: [Spent], after: [Spent], calendar: Calendar, days: [Record]) -> Bool {
  before.size == after.size
    and after.size == calendar.periods.size
    and every at, period in calendar.periods {
      every specialty: Specialty {
        after[at].total(specialty)
          == before[at].total(specialty)
            + recorded(days, period.first_day, period.last_day, specialty)
      }
    }
}

fn free_days(days: Effort, totals: Spent) -> Effort {
  claim result.fits_in(days) and every specialty: Specialty {
    result.days(specialty).units == max(days.days(specialty).units - totals.total(specialty), 0)
  }

  Effort {
    design: unspent(days.design, totals.design),
    building: unspent(days.building, totals.building),
    testing: unspent(days.testing, totals.testing),
  }
}

fn unspent(days: Days, total: Total) -> Days { Amount.units(Int(max(days.units - total, 0))) }
