// The lines that each tab lists.
import time { Date }
import ./board { Board }
import ./impact { Impact }
import ./promises

pub table Heading | title: Str          | is_bad: Bool | explanation: Str {
  unplanned       | "Not in any period" | true         | "These items have no place in the coming periods."
  slipped         | "Slipped"           | true         | "The plan doesn't deliver these by the promised day."
  on_track        | "On track"          | false        | "The plan delivers these by the promised day."
  carried         | "Carried along"     | false        | "These moved to keep items below their prerequisites."
  broken          | "Promises broken"   | true         | "These promises slipped with the latest change."
  later           | "Pushed out"        | true         | "The latest change delays these."
  sooner          | "Sooner"            | false        | "The latest change brings these forward."
  mended          | "Promises mended"   | false        | "These promises had slipped before the latest change."
}

pub type Row =
  // The cut line that begins the period at this position in the calendar.
  | period(Size)
  | heading(Heading)
  // The item at this position in the plan.
  | ranked(Size)
  // The item at this position in the backlog.
  | finished(Size)

// A heading and its items, or nothing if there are none.
fn section(heading: Heading, ranks: [Size]) -> List<Row> {
  if ranks.is_empty() { [] } else { [Row.heading(heading)] + ranks.map(rank => Row.ranked(rank)) }
}

// Each coming period and its items, and then the items that are left over.
pub fn plan_rows(board: Board) -> List<Row> {
  periods = board.backlog.calendar.periods
  var inside = List.filled(periods.size, List<Row>()), left_over = List<Size>()
  for rank, each in board.plan.placements {
    if each.slot is :period(at) { inside[at].push(:ranked(rank)) } else { left_over.push(rank) }
  }

  var rows = List<Row>()
  for at, period in periods {
    if period.is_coming(board.today) { rows.push(:period(at)) }
    rows.extend(inside[at])
  }

  rows + section(:unplanned, left_over)
}

pub fn ranking_rows(board: Board) -> List<Row> {
  List.filled_by(board.plan.placements.size, rank => Row.ranked(rank))
}

pub fn promise_rows(board: Board) -> List<Row> {
  section(:slipped, promises.slipped(board)) + section(:on_track, promises.on_track(board))
}

// The ranks that a change has touched, with the bad news first.
pub fn changes(impact: Impact) -> List<(Heading, List<Size>)> {
  [
    (Heading.broken, impact.broken),
    (Heading.later, impact.later),
    (Heading.carried, impact.carried),
    (Heading.sooner, impact.sooner),
    (Heading.mended, impact.mended),
  ].filter(((_, ranks)) => not ranks.is_empty())
}

pub fn change_rows(impact: Impact) -> List<Row> {
  changes(impact).flat_map(((heading, ranks)) => section(heading, ranks))
}

// The most recently finished come first.
pub fn finished_rows(board: Board) -> List<Row> {
  var found = List<(Date, Size)>()
  for at, item in board.backlog.items {
    if item.finished_on is some(day) { found.push((day, at)) }
  }

  found.sorted().reversed().map(((_, at)) => Row.finished(at))
}
