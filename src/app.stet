// The state of the interface. Its parts have what the user can do to it.
part app/changes, app/file, app/preview, app/selection, app/undo

import time { Date }
import unicode
import ./backlog { Backlog }
import ./board { Board }
import ./form { Field, Form }
import ./impact { Impact }
import ./item { Id, Item }
import ./lists { Row }
import ./move { Move }
import ./store
import ./words

// The tabs that don't list all the unfinished items open at the top, where the bad news is.
pub table Tab | title: Str | lists_all: Bool {
  plan        | "Plan"     | true
  ranking     | "Ranking"  | true
  promises    | "Promises" | false
  changes     | "Changes"  | false
  finished    | "Finished" | false
}

pub type Mode =
  | browsing
  | editing(Form)
  | searching
  | reading_help
  // The board is only a preview. `earlier` is the impact to show again if the move is canceled.
  | moving(Move, earlier: Frozen<Impact>)

// The state is copied for each key, so whatever is large is Frozen.
pub data App {
  file: store.File,
  board: Frozen<Board>,
  // How the board differs from the one before the latest change.
  impact: Frozen<Impact> = Frozen.of(Impact {}),
  tab: Tab = :plan,
  rows: Frozen<List<Row>> = Frozen.of(List<Row>()),
  // A position in `rows`, unless there are none.
  selected: Size = 0,
  mode: Mode = :browsing,
  query: Text = "",
  // The nearest version is last in each.
  undo: List<Version> = [],
  redo: List<Version> = [],
  // Why the last key didn't do what was asked, or a warning about what it did.
  notice: Text = "",
}

pub fn App.open(take file: store.File, today: Date) -> App {
  board = Frozen.of(Board.new(file.load(today), today))
  var app = App { file, board }
  app.open_tab(:plan)
  app
}

pub fn App.set_today(edit self, today: Date) {
  // Nothing that was worked out for another day stays on the screen, or is saved.
  claim @board.today == today
  claim if today != old @board.today { @mode is not :moving(_, _) }
  claim never uses files

  if today == @board.today { return }
  if @mode is :moving(move, _) {
    @notice = "A new day began. Pick #{move.id} up again."
    @cancel_move()
  }

  @show(Board.new(@board.backlog, today), "A new day began")
}

// Catches up with the date. Returns false if that took away the line or the preview that a key was
// meant for.
pub fn App.prepare_for_key(edit self, today: Date) -> Bool {
  claim @board.today == today

  (chosen, was_moving) = (@selected_name(), @mode is :moving(_, _))
  @set_today(today)
  @mode is not :browsing or (not was_moving and @selected_name() == chosen)
}

fn App.show(edit self, take board: Board, summary: Str, carried: [Item] = []) {
  (id, period) = (@selected_id(), @selected_period())
  @impact = Frozen.of(impact.compare(@board.value, board, summary, carried))
  @board = Frozen.of(board)
  @list_rows(id)
  if period is some(at) { @select_period(at) }
}

fn App.show_problem(edit self, message: Str) {
  if edit @mode is :editing(open) { open.problem = message } else { @notice = message }
}
