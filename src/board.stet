// A backlog together with its plan.
import time { Date }
import ./backlog { Backlog }
import ./calendar { Period }
import ./plan { Plan }
import ./ranking
import ./supply { Supply }

pub type Board {
  pub readonly backlog: Backlog,
  pub readonly today: Date,
  pub readonly supply: Supply,
  pub readonly plan: Plan,
}
  // The plan is never out of date.
  claim @supply.periods == @backlog.calendar.periods and @supply.today == @today
  claim every at, period in @supply.periods {
    supply.is_free(@supply.free[at], period, @backlog.items)
  }
  claim @plan.placements.map(each => each.item)
    == @backlog.items.filter(item => item.finished_on is none)
  claim every rank, each in @plan.placements {
    plan.is_right_slot(each.item, each.slot, @plan.placements[..rank], @supply)
  }

pub fn Board.new(take backlog: Backlog, today: Date) -> Board {
  claim result.backlog == old backlog and result.today == today

  days = Supply.new(backlog.calendar.periods, backlog.items, today)
  poured = plan.pour(ranking.unfinished(backlog.items), days)
  Board { backlog, today, supply: days, plan: poured }
}

pub fn Board.period(self, at: Size) -> read Period { @backlog.calendar.periods[at] }
