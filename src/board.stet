// A backlog together with its plan.
import time { Date }
import ./backlog { Backlog, spent }
import ./calendar { Period }
import ./effort { Specialty, Total }
import ./plan { Plan }
import ./ranking
import ./supply { Supply }

pub type Board {
  pub readonly backlog: Backlog,
  pub readonly today: Date,
  pub readonly supply: Supply,
  pub readonly plan: Plan,
}
  // The plan is never out of date.
  claim @supply.periods == @backlog.calendar.periods and @supply.today == @today
  claim every at, period in @supply.periods {
    supply.is_free(@supply.free[at], period, @backlog)
      and supply.is_spent(@supply.spent[at], period, @backlog)
  }
  claim @plan.placements.map(each => each.item)
    == @backlog.items.filter(item => item.finished_on is none)
  claim every low, each in @plan.placements {
    every high in 0..low { @plan.placements[high].item.id != each.item.id }
  }
  claim every rank, each in @plan.placements {
    plan.is_right_slot(each.item, each.slot, @plan.placements[..rank], @supply)
  }
  claim plan.is_room_left(@plan.room, @plan.placements, @supply)
  // No work is planned for days that a period doesn't have, or that have been spent.
  claim every at, period in @backlog.calendar.periods {
    every specialty: Specialty {
      plan.load(@plan.placements, at, specialty)
        <= max(period.days.days(specialty).units - spent(@backlog, period, specialty), 0)
    }
  }
  // No item is shown as ready before it may start.
  claim every each in @plan.placements {
    if each.slot is :period(at) and each.item.not_before is some(date) {
      @backlog.calendar.periods.get(at) is some(period) and period.delivery_day(@today) >= date
    }
  }
  // Nothing is planned unless each of its prerequisites is finished, or is planned no later.
  claim every each in @plan.placements {
    every need in each.item.needs {
      if each.slot is :period(at) {
        (any item in @backlog.items { item.id == need and item.finished_on is not none })
          or any other in @plan.placements {
            other.item.id == need and other.slot is :period(before) and before <= at
          }
      }
    }
  }

pub fn Board.new(take backlog: Backlog, today: Date) -> Board {
  claim result.backlog == old backlog and result.today == today

  days = Supply.new(backlog, today)
  poured = plan.pour(ranking.unfinished(backlog.items), days)
  Board { backlog, today, supply: days, plan: poured }
}

pub fn Board.period(self, at: Size) -> read Period { @backlog.calendar.periods[at] }

pub fn Board.delivery_day(self, at: Size) -> Date { @period(at).delivery_day(@today) }

// The days that a period's cut line shows as taken.
pub fn Board.taken(self, at: Size, specialty: Specialty) -> Total {
  require at < @backlog.calendar.periods.size
  spec period = @backlog.calendar.periods[at]

  // They're those that are planned for it, or were spent in it.
  claim result == plan.load(@plan.placements, at, specialty) + spent(@backlog, period, specialty)

  planned = @supply.free[at].days(specialty) - @plan.room[at].days(specialty)
  @supply.spent[at].total(specialty) + planned.units
}

pub fn Board.is_overrun(self, at: Size, specialty: Specialty) -> Bool {
  require at < @backlog.calendar.periods.size
  spec period = @backlog.calendar.periods[at]

  // Planned work never causes an overrun, or hides one.
  claim result == (spent(@backlog, period, specialty) > period.days.days(specialty).units)

  @taken(at, specialty) > @period(at).days.days(specialty).units
}
