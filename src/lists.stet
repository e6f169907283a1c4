// The lines that each tab lists.
import ./board { Board }
import ./promises

pub table Heading | title: Str          | is_bad: Bool | explanation: Str {
  unplanned       | "Not in any period" | true         | "These items have no place in the coming periods."
  slipped         | "Slipped"           | true         | "The plan doesn't deliver these by the promised day."
  on_track        | "On track"          | false        | "The plan delivers these by the promised day."
}

pub type Row =
  // The cut line that begins the period at this position in the calendar.
  | period(Size)
  | heading(Heading)
  // The item at this position in the plan.
  | ranked(Size)

// A heading and its items, or nothing if there are none.
fn section(heading: Heading, ranks: [Size]) -> List<Row> {
  if ranks.is_empty() { [] } else { [Row.heading(heading)] + ranks.map(rank => Row.ranked(rank)) }
}

// Each coming period and its items, and then the items that are left over.
pub fn plan_rows(board: Board) -> List<Row> {
  periods = board.backlog.calendar.periods
  var inside = List.filled(periods.size, List<Row>()), left_over = List<Size>()
  for rank, each in board.plan.placements {
    if each.slot is :period(at) { inside[at].push(:ranked(rank)) } else { left_over.push(rank) }
  }

  var rows = List<Row>()
  for at, period in periods {
    if period.last_day >= board.today { rows.push(:period(at)) }
    rows.extend(inside[at])
  }

  rows + section(:unplanned, left_over)
}

pub fn ranking_rows(board: Board) -> List<Row> {
  List.filled_by(board.plan.placements.size, rank => Row.ranked(rank))
}

pub fn promise_rows(board: Board) -> List<Row> {
  var kept = List<Size>()
  for rank, each in board.plan.placements {
    if each.item.promise is not none and not promises.has_slipped(board, each) { kept.push(rank) }
  }

  section(:slipped, promises.slipped(board)) + section(:on_track, kept)
}
