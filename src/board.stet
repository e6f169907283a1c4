// A backlog together with its plan.
import time { Date }
import ./backlog { Backlog }
import ./calendar { Period }
import ./plan { Plan }

pub type Board { pub readonly backlog: Backlog, pub readonly today: Date, pub readonly plan: Plan }
  // The plan is never out of date.
  claim @plan.placements.map(each => each.item) == @backlog.items
  claim every rank, each in @plan.placements {
    plan.is_right_slot(
      each.item,
      each.slot,
      @plan.placements[..rank],
      @backlog.calendar.periods,
      @today,
    )
  }

pub fn Board.new(take backlog: Backlog, today: Date) -> Board {
  poured = plan.pour(backlog.items, backlog.calendar.periods, today)
  Board { backlog, today, plan: poured }
}

pub fn Board.period(self, at: Size) -> read Period { @backlog.calendar.periods[at] }
