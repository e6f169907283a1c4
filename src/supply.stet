// The days that unfinished work can be poured into.
import time { Date }
import ./calendar { Period }
import ./effort { Effort, Specialty }
import ./item { Item }

pub type Supply {
  pub readonly periods: List<Period>,
  // Each period's days, less those of the items that were finished in it. Without that, finishing
  // an item would hand its days out a second time.
  pub readonly free: List<Effort>,
  pub readonly today: Date,
}
  claim @free.size == @periods.size
  claim every at, period in @periods { @free[at].fits_in(period.days) }

// The work that was finished during a period, in hundredths of a day.
pub spec fn spent(items: [Item], period: Period, specialty: Specialty) -> Int {
  items.sum(item => {
    if item.finished_on is some(day) and period.first_day <= day <= period.last_day {
      item.estimate.days(specialty).units
    } else {
      0
    }
  })
}

pub spec fn is_free(free: Effort, period: Period, items: [Item]) -> Bool {
  every specialty: Specialty {
    free.days(specialty).units
      == max(period.days.days(specialty).units - spent(items, period, specialty), 0)
  }
}

pub fn Supply.new(periods: [Period], items: [Item], today: Date) -> Supply {
  claim result.periods == periods and result.today == today
  claim every at, period in periods { is_free(result.free[at], period, items) }

  Supply { periods, free: periods.map(period => free_days(period, items)), today }
}

fn free_days(period: Period, items: [Item]) -> Effort {
  claim is_free(result, period, items) and result.fits_in(period.days)

  var free = period.days
  for item in items {
    if item.finished_on is some(day) and period.first_day <= day <= period.last_day {
      free = free.less(item.estimate)
    }
  }

  free
}
