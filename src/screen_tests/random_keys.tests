// Random keys, after which the screen is compared with the file and with the proved answers.
import system { FakeDisk }
import ../board { Board }
import ../effort { Specialty, format_days }
import ../impact
import ../plan
import ../promises
import ../samples { day, model_left, monday, shop_with_promises }
import ../words
import ./harness { open, outline, saved }
import ./keys { changes_tab, down, escape, plan_tab, promises_tab }

with Fs, Disk, FileInfo = FakeDisk.new()

// Single keys, and a few whole edits, since random keys would rarely fill in a form. They're typed
// into whatever happens to be open, so they can't ask for a field by its name.
table Keys     | text: Str {
  up           | "\x1b[A"
  down         | "\x1b[B"
  home         | "\x1b[H"
  end          | "\x1b[F"
  enter        | "\r"
  escape       | "\x1b"
  pick_up      | " "
  sooner       | "s"
  begin        | "b"
  split        | "h"
  finish       | "x"
  delete       | "d"
  undo         | "u"
  redo         | "r"
  plan_tab     | "1"
  ranking_tab  | "2"
  promises_tab | "3"
  changes_tab  | "4"
  finished_tab | "5"
  find         | "/\x15e\r"
  add_item     | "aNew\t1\t2\t1\t2, 5\t\tP2\r"
  work_today   | "w\t\t2\r"
  work_in_p1   | "w\x15P1\t1\t1\r"
  add_period   | "n\r"
  need_export  | "\r\t\t\t\t\x155\r"
}

type Step = press(Keys) | wait_a_week | resize(u8, u8)

test "whatever is pressed, the screen agrees with the file" (steps: List<Step>) {
  var screen = open(shop_with_promises()), today = 0
  for step in steps.first_items(30) {
    match step {
      :press(keys) => _ = screen.press(keys.text)
      :wait_a_week => {
        today += 7
        screen.app.set_today(day(today))
      }
      :resize(columns, lines) => screen.session.resize((columns % 100, lines % 40))
    }

    // Reading the file checks its ranking, and the order in which items were finished.
    board = screen.app.board.value
    expect saved()
      == if screen.app.mode is :moving(move, _) { move.base.backlog } else { board.backlog }

    if screen.app.tab.lists_all {
      listed = screen.app.rows.filter_map(row => screen.app.item_in(row)?.id)
      unfinished = board.backlog.items.filter(item => item.finished_on is none)
      expect listed.sorted() == unfinished.map(item => item.id).sorted()
    }
  }
}

fn numbered(heading: Str, board: Board, ranks: [Size]) -> List<Text> {
  numbers = ranks.map(rank => "#{board.plan.placements[rank].item.id}")
  if ranks.is_empty() { [] } else { [Text(heading)] + numbers }
}

fn ranks_where(board: Board, test: fn(plan.Placement) -> Bool) -> List<Size> {
  var ranks = List<Size>()
  for rank, each in board.plan.placements {
    if test(each) { ranks.push(rank) }
  }

  ranks
}

// This adds up the items' days itself, and counts days instead of using the calendar's dates.
fn expected_cut_line(board: Board, at: Size) -> Text {
  (first, last) = (day(14 * at), day(14 * at + 13))
  work = board.plan.placements.filter(each => each.slot == :period(at)).map(each => each.item)
    + board.backlog.items.filter(item => item.finished_on is some(on) and first <= on <= last)
  records = (
    board.backlog.items.flat_map(item => item.records) + board.backlog.spent_on_deleted
  ).filter(each => first <= each.day <= last)
  usage = Specialty.all.map(specialty => {
    days = board.period(at).days.days(specialty)
    taken =
      work.sum(item => model_left(item, specialty)) + records.sum(each => each.days.days(specialty))
    "{format_days(taken)}/{format_days(days)}"
  })

  dates = "{words.date(first).cut_last(' ').0} – {words.date(last)}"
  "P{at + 1} {dates} {usage.join(" ")}{if first <= board.today { " now" } else { "" }}"
}

fn expected_plan(board: Board) -> List<Text> {
  var lines = List<Text>()
  for at in 0..board.backlog.calendar.periods.size {
    if day(14 * at + 13) < board.today { continue }
    lines.push(expected_cut_line(board, at))
    for each in board.plan.placements {
      if each.slot == :period(at) { lines.push("#{each.item.id}") }
    }
  }

  lines
    + numbered("Not in any period", board, ranks_where(board, each => each.slot is not :period(_)))
}

fn expected_promises(board: Board) -> List<Text> {
  slipped = promises.slipped(board)
  promised = ranks_where(board, each => each.item.promise is not none)
  numbered("Slipped", board, slipped)
    + numbered("On track", board, promised.filter(rank => not slipped.has(rank)))
}

fn expected_changes(before: Board, after: Board, carried: [Size]) -> List<Text> {
  change = impact.compare(before, after, "", [])
  numbered("Promises broken", after, change.broken)
    + numbered("Pushed out", after, change.later)
    + numbered("Carried along", after, carried)
    + numbered("Sooner", after, change.sooner)
    + numbered("Promises mended", after, change.mended)
}

// A key that's pressed after going down so many lines, or a wait of so many days.
type Action = press(u8, Keys) | wait(u8)

// The proofs end at the Board and the Impact. This covers the rest of the way to the screen.
test "whatever is pressed, the tabs draw the plan and what the latest change did to it" (
  actions: List<Action>,
) {
  var screen = open(shop_with_promises()), today = 0
  var current = Board.new(saved(), monday), previous = Board.new(saved(), monday)
  for action in actions.first_items(12) {
    if action is :press(lines, keys) {
      _ = screen.press(down.repeat(lines % 8) + keys.text)
      if screen.app.mode is :editing(_) { _ = screen.press(escape) }
    } else if action is :wait(days) {
      today += days % 15
      screen.app.set_today(day(today))
    }

    latest = Board.new(saved(), day(today))
    if latest != current { previous = replace(edit current, latest) }
    (before, after) = if screen.app.mode is :moving(move, _) {
      (draft, carried) = move.outcome()
      shown = screen.app.impact.carried.map(rank => screen.app.board.plan.placements[rank].item)
      expect shown == carried.filter(item => item.finished_on is none)
      (current, Board.new(draft, day(today)))
    } else {
      (previous, current)
    }

    expect outline(screen.app, plan_tab) == expected_plan(after)
    expect outline(screen.app, promises_tab) == expected_promises(after)
    expect outline(screen.app, changes_tab)
      == expected_changes(before, after, screen.app.impact.carried)
  }
}
