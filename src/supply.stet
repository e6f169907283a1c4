// The days that unfinished work can be poured into.
import time { Date }
import ./calendar { Period }
import ./effort { Amount, Days, Effort, Specialty, Total }
import ./item { Item }

// The work that was finished during a period.
pub data Spent { design: Total, building: Total, testing: Total }

pub fn Spent.total(self, specialty: Specialty) -> Total {
  match specialty {
    :design => @design
    :building => @building
    :testing => @testing
  }
}

pub type Supply {
  pub readonly periods: List<Period>,
  // Each period's days, less those of the items that were finished in it. Without that, finishing
  // an item would hand its days out a second time.
  pub readonly free: List<Effort>,
  pub readonly finished: List<Spent>,
  pub readonly today: Date,
}
  claim @free.size == @periods.size and @finished.size == @periods.size
  claim every at, period in @periods { @free[at].fits_in(period.days) }

// The work that was finished during a period, in hundredths of a day.
pub spec fn spent(items: [Item], period: Period, specialty: Specialty) -> Int {
  items.sum(item => {
    if item.finished_on is some(day) and period.first_day <= day <= period.last_day {
      item.estimate.days(specialty).units
    } else {
      0
    }
  })
}

pub spec fn is_free(free: Effort, period: Period, items: [Item]) -> Bool {
  every specialty: Specialty {
    free.days(specialty).units
      == max(period.days.days(specialty).units - spent(items, period, specialty), 0)
  }
}

pub spec fn is_spent(finished: Spent, period: Period, items: [Item]) -> Bool {
  every specialty: Specialty { finished.total(specialty) == spent(items, period, specialty) }
}

pub fn Supply.new(periods: [Period], items: [Item], today: Date) -> Supply {
  claim result.periods == periods and result.today == today
  claim every at, period in periods { is_free(result.free[at], period, items) }
  claim every at, period in periods { is_spent(result.finished[at], period, items) }

  finished = periods.map(period => finished_work(period, items))
  free = List.filled_by(periods.size, at => free_days(periods[at].days, finished[at]))
  Supply { periods, free, finished, today }
}

fn finished_work(period: Period, items: [Item]) -> Spent {
  claim is_spent(result, period, items)

  var work = Spent { design: 0, building: 0, testing: 0 }
  for item in items {
    if item.finished_on is some(day) and period.first_day <= day <= period.last_day {
      work.design += item.estimate.design.units
      work.building += item.estimate.building.units
      work.testing += item.estimate.testing.units
    }
  }

  work
}

fn free_days(days: Effort, work: Spent) -> Effort {
  claim result.fits_in(days) and every specialty: Specialty {
    result.days(specialty).units == max(days.days(specialty).units - work.total(specialty), 0)
  }

  Effort {
    design: days_left(days.design, work.design),
    building: days_left(days.building, work.building),
    testing: days_left(days.testing, work.testing),
  }
}

fn days_left(days: Days, work: Total) -> Days { Amount.units(Int(max(days.units - work, 0))) }
