// Trying a move out on the screen, and keeping or canceling it.
part of app

pub fn App.start_move(edit self) {
  claim never uses files except [files.read]

  if @selected_row() is not some(:ranked(_)) {
    return @show_problem("Select an unfinished item to move.")
  }

  @check_file() catch e { return @show_problem(e.message) }
  if not @tab.lists_all { @open_tab(:plan) }
  @mode = :moving(Move.new(@board, @selected_id() else panic("the row is an item's")), @impact)
  @adjust_move(_ => {})
}

// Changes the move that's being tried, and previews it.
pub fn App.adjust_move(edit self, adjust: fn(edit Move)) {
  if edit @mode is :moving(open, _) { adjust(edit open) }
  :moving(move, _) = @mode else return
  (draft, carried) = move.outcome()
  preview = Board.new(draft, @board.today)
  @impact = Frozen.of(impact.compare(move.base.value, preview, "If #{move.id} moves here", carried))
  @board = Frozen.of(preview)
  @list_rows(if @tab.lists_all { move.id } else { none })
}

// Starts a move if none is being tried.
pub fn App.make_sooner(edit self) {
  claim never uses files except [files.read]

  was_browsing = @mode is :browsing
  if was_browsing { @start_move() }
  :moving(move, _) = @mode else return

  var lifted = copy move
  if lifted.lift_until_sooner() { return @adjust_move(open => open = copy lifted) }

  @show_problem(words.no_sooner_rank(@board.value, lifted.id))
  if was_browsing { @cancel_move() }
}

pub fn App.cancel_move(edit self) {
  :moving(move, earlier) = replace(edit @mode, :browsing) else panic("no move is being tried")
  (@board, @impact) = (move.base, earlier)
  @list_rows(move.id)
}

pub fn App.keep_move(edit self) {
  :moving(move, _) = @mode else panic("no move is being tried")
  (draft, carried) = move.outcome()
  summary = "{if move.is_upward() { "Lifted" } else { "Lowered" }} #{move.id}"
  advice = "Pick #{move.id} up again."
  @cancel_move()
  @commit_move(Change { backlog: draft, summary, carried, advice }) catch e {
    @show_problem(e.message)
  }
}
