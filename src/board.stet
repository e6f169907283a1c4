// A backlog together with its plan.
import time { Date }
import ./backlog { Backlog }
import ./calendar { Period }
import ./plan { Plan }

pub type Board { pub readonly backlog: Backlog, pub readonly today: Date, pub readonly plan: Plan }
  // The plan is never out of date.
  claim @plan == plan.pour(@backlog.items, @backlog.calendar.periods, @today)

pub fn Board.new(take backlog: Backlog, today: Date) -> Board {
  poured = plan.pour(backlog.items, backlog.calendar.periods, today)
  Board { backlog, today, plan: poured }
}

pub fn Board.period(self, at: Size) -> read Period { @backlog.calendar.periods[at] }

// One line of a list.
pub type Row =
  // The line that begins the period at this position in the calendar.
  | period(Size)
  // The last cut line. What's below it is in no period.
  | last_line
  // The item at this position in the plan.
  | ranked(Size)

// Each coming period and its items, and then the items that are left over.
pub fn Board.plan_rows(self) -> List<Row> {
  periods = @backlog.calendar.periods
  var inside = List.filled(periods.size, List<Row>()), left_over = List<Row>()
  for rank, each in @plan.placements {
    if each.slot is :period(at) {
      inside[at].push(:ranked(rank))
    } else {
      left_over.push(:ranked(rank))
    }
  }

  var rows = List<Row>()
  for at, period in periods {
    if period.last_day >= @today { rows.push(:period(at)) }
    rows.extend(inside[at])
  }

  if not left_over.is_empty() { rows.push(:last_line) }
  rows + left_over
}

pub fn Board.ranking_rows(self) -> List<Row> {
  List.filled_by(@plan.placements.size, rank => Row.ranked(rank))
}
