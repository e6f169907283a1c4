// The state of the interface, and what the user can do to it.
import time { Date }
import unicode
import ./backlog { Backlog }
import ./board { Board }
import ./form { Field, Form }
import ./impact { Impact }
import ./item { Id, Item }
import ./lists { Row }
import ./move { Move }
import ./store
import ./words

// The tabs that don't list all the unfinished items open at the top, where the bad news is.
pub table Tab | title: Str | lists_all: Bool {
  plan        | "Plan"     | true
  ranking     | "Ranking"  | true
  promises    | "Promises" | false
  changes     | "Changes"  | false
  finished    | "Finished" | false
}

pub type Mode =
  | browsing
  | editing(Form)
  | searching
  | reading_help
  // The board is only a preview. `earlier` is the impact to show again if the move is canceled.
  | moving(Move, earlier: Frozen<Impact>)

// A backlog to go back or forward to, and the change that would be undone or redone. `warning` is
// shown whenever that change is made.
pub data Version { backlog: Frozen<Backlog>, summary: Text, warning: Text }

// The state is copied for each key, so whatever is large is Frozen.
pub data App {
  file: store.File,
  board: Frozen<Board>,
  // How the board differs from the one before the latest change.
  impact: Frozen<Impact> = Frozen.of(Impact {}),
  tab: Tab = :plan,
  rows: Frozen<List<Row>> = Frozen.of(List<Row>()),
  // A position in `rows`, unless there are none.
  selected: Size = 0,
  mode: Mode = :browsing,
  query: Text = "",
  // The nearest version is last in each.
  undo: List<Version> = [],
  redo: List<Version> = [],
  // Why the last key didn't do what was asked, or a warning about what it did.
  notice: Text = "",
}

pub fn App.open(take file: store.File, today: Date) -> App {
  board = Frozen.of(Board.new(file.load(today), today))
  var app = App { file, board }
  app.open_tab(:plan)
  app
}

pub fn App.selected_row(self) -> Row? { try @rows.get(@selected) }

pub fn App.item_in(self, row: Row) -> read Item? {
  match row {
    :ranked(rank) => @board.plan.placements[rank].item
    :finished(at) => @board.backlog.items[at]
    :period(_) | :heading(_) => none
  }
}

pub fn App.selected_item(self) -> read Item? { @item_in(try @selected_row()) }

fn App.selected_unfinished(self) -> read Item? {
  if @selected_row() is some(:ranked(_)) { @selected_item() } else { none }
}

pub fn App.selected_id(self) -> Id? { @selected_item()?.id }

fn App.selected_period(self) -> Size? {
  if @selected_row() is some(:period(at)) { at } else { none }
}

// Such as #5 or P2.
fn App.selected_name(self) -> Text? {
  @selected_id().map(id => "#{id}") else @selected_period().map(at => words.period_name(at))
}

pub fn App.open_tab(edit self, tab: Tab) {
  id = if @mode is :moving(move, _) { some(move.id) } else { @selected_id() }
  (@tab, @selected) = (tab, 0)
  @list_rows(if tab.lists_all { id } else { none })
}

pub fn App.set_today(edit self, today: Date) {
  // Nothing that was worked out for another day stays on the screen, or is saved.
  claim @board.today == today
  claim if today != old @board.today { @mode is not :moving(_, _) }
  claim never uses files

  if today == @board.today { return }
  if @mode is :moving(move, _) {
    @notice = "A new day began. Pick #{move.id} up again."
    @cancel_move()
  }

  @show(Board.new(@board.backlog, today), "A new day began")
}

// Catches up with the date. Returns false if that took away the line or the preview that a key was
// meant for.
pub fn App.prepare_for_key(edit self, today: Date) -> Bool {
  claim @board.today == today

  (chosen, was_moving) = (@selected_name(), @mode is :moving(_, _))
  @set_today(today)
  @mode is not :browsing or (not was_moving and @selected_name() == chosen)
}

fn App.show(edit self, take board: Board, summary: Str, carried: [Item] = []) {
  (id, period) = (@selected_id(), @selected_period())
  @impact = Frozen.of(impact.compare(@board.value, board, summary, carried))
  @board = Frozen.of(board)
  @list_rows(id)
  if period is some(at) { @select_period(at) }
}

// Works out the tab's rows, and selects the item with this id if it's among them.
fn App.list_rows(edit self, id: Id?) {
  @rows = Frozen.of(match @tab {
    :plan => lists.plan_rows(@board.value)
    :ranking => lists.ranking_rows(@board.value)
    :promises => lists.promise_rows(@board.value)
    :changes => lists.change_rows(@impact.value)
    :finished => lists.finished_rows(@board.value)
  })

  @selected = min(@selected, max(@rows.size - 1, 0))
  if id is some(wanted) { @select(wanted) }
}

fn App.select(edit self, id: Id) {
  if @rows.find_where(row => @item_in(row)?.id == id) is some(at) { @selected = at }
}

fn App.select_period(edit self, at: Size) {
  if @rows.find(:period(at)) is some(row) { @selected = row }
}

// Selects the next item in the list that matches the query, going round from the end to the start.
pub fn App.find_next(edit self) {
  @mode = :browsing
  wanted = unicode.lower(unicode.trim(@query))
  for distance in 1..=@rows.size {
    at = (@selected + distance) % @rows.size
    if @item_in(@rows[at]) is some(item) and matches(item, wanted) {
      @selected = at
      return
    }
  }

  @show_problem("Nothing in this list matches \"{@query}\".")
}

// An item is found by its number, or by part of its title or its customer's name.
fn matches(item: Item, wanted: Str) -> Bool {
  wanted.trim_prefix("#") == "{item.id}"
    or unicode.lower(item.title).contains(wanted)
    or (item.promise is some(promise) and unicode.lower(promise.to).contains(wanted))
}

pub fn App.add_item(edit self) { @mode = :editing(Form.for_new_item()) }

pub fn App.add_period(edit self) {
  @mode = :editing(Form.for_new_period(@board.backlog.calendar, @board.today) catch e {
    return @show_problem("{e}")
  })
}

pub fn App.edit_selected(edit self) {
  row = @selected_row() else return
  if row is :period(at) { @mode = :editing(Form.for_period(at, @board.period(at))) }
  if @item_in(row) is some(item) { @mode = :editing(Form.for_item(item)) }
}

pub fn App.record_days(edit self) {
  item =
    @selected_unfinished() else return @show_problem("Select an unfinished item to record days on.")
  @mode = :editing(Form.for_record(item, @board.today))
}

// Applies the open form and closes it. If that's refused, the form stays open and says why, and
// this returns the field to correct, if there is one.
pub fn App.submit(edit self) -> Field? {
  :editing(open) = @mode else return none
  var draft = copy @board.backlog
  applied = open.apply(edit draft, @board.today) catch e {
    // The refusal may be out of date.
    if @reload_if_changed("Try again.") { return none }

    (problem, field) = match e {
      form.Invalid(invalid) => (invalid.message, invalid.field)
      backlog.Refusal(refusal) => ("{refusal}", none)
    }

    @show_problem(problem)
    return field
  }

  @commit(draft, applied.summary, applied.lifted) catch e {
    @show_problem(e.message)
    return none
  }

  @mode = :browsing
  if applied.item is some(id) { @select(id) }
  if applied.period is some(at) { @select_period(at) }
  none
}

// Marks the selected item as finished today, or reopens it if it already is.
pub fn App.toggle_finished(edit self) {
  item = @selected_item() else return @show_problem("Select an item to finish.")
  is_open = item.finished_on is none
  summary = "{if is_open { "Finished" } else { "Reopened" }} #{item.id}"

  var draft = copy @board.backlog
  {
    if is_open {
      _ = draft.update(Item { ..item, finished_on: @board.today, under_way: false })
    } else {
      draft.requeue(draft.find(item.id))
    }
  } catch e {
    return @show_problem("{e}")
  }

  @commit(draft, summary) catch e { @show_problem(e.message) }
}

// Begins the selected item, or pauses it if it's under way.
pub fn App.toggle_under_way(edit self) {
  item =
    @selected_unfinished() else return @show_problem("Select an unfinished item to begin or pause.")
  (id, was_queued) = (item.id, item.is_queued())

  var draft = copy @board.backlog
  {
    at = draft.find(id)
    if was_queued { draft.begin(at) } else { draft.requeue(at) }
  } catch e {
    return @show_problem("{e}")
  }

  @commit(draft, "{if was_queued { "Began" } else { "Paused" }} #{id}") catch e {
    // If a reload has brought in the same change, trying again would take it back.
    if @selected_unfinished() is some(now) and now.id == id and now.is_queued() != was_queued {
      state = if was_queued { "under way" } else { "paused" }
      @show_problem("The file was changed elsewhere, and #{id} is already {state}.")
    } else {
      @show_problem(e.message)
    }
  }
}

pub fn App.split_selected(edit self) {
  id = @selected_unfinished()?.id else return @show_problem("Select an unfinished item to split.")

  var draft = copy @board.backlog
  first = draft.split(draft.find(id)) catch e { return @show_problem("{e}") }
  @commit(draft, "Split #{id} into #{first} and #{id}") catch e { return @show_problem(e.message) }

  // The Changes tab lists the item only if the split has changed its delivery day.
  if @selected_id() != id {
    @open_tab(:plan)
    @select(id)
  }
}

pub fn App.delete_selected(edit self) {
  var draft = copy @board.backlog, warning = ""
  summary = if @selected_item() is some(item) {
    draft.remove(item.id) catch e { return @show_problem("{e}") }
    warning = words.deletion_warning(item)
    "Deleted #{item.id} {item.title}"
  } else if @selected_period() is some(at) and at == draft.calendar.periods.size - 1 {
    draft.remove_last_period()
    "Deleted {words.period_name(at)}"
  } else {
    return @show_problem("Select an item or the last period to delete.")
  }

  @commit(draft, summary, warning: warning) catch e { @show_problem(e.message) }
}

pub fn App.start_move(edit self) {
  claim never uses files except [files.read]

  if @selected_row() is not some(:ranked(_)) {
    return @show_problem("Select an unfinished item to move.")
  }

  // A preview is often read and then canceled, so it can't leave this to a save.
  if @reload_if_changed("Try again.") { return }

  if not @tab.lists_all { @open_tab(:plan) }
  @mode = :moving(Move.new(@board, @selected_id() else panic("the row is an item's")), @impact)
  @adjust_move(_ => {})
}

// Changes the move that's being tried, and previews it.
pub fn App.adjust_move(edit self, adjust: fn(edit Move)) {
  if edit @mode is :moving(open, _) { adjust(edit open) }
  :moving(move, _) = @mode else return
  (draft, carried) = move.outcome()
  preview = Board.new(draft, @board.today)
  @impact = Frozen.of(impact.compare(move.base.value, preview, "If #{move.id} moves here", carried))
  @board = Frozen.of(preview)
  @list_rows(if @tab.lists_all { move.id } else { none })
}

// Starts a move if none is being tried.
pub fn App.make_sooner(edit self) {
  claim never uses files except [files.read]

  was_browsing = @mode is :browsing
  if was_browsing { @start_move() }
  :moving(move, _) = @mode else return

  var lifted = copy move
  if lifted.lift_until_sooner() { return @adjust_move(open => open = copy lifted) }

  @show_problem(words.no_sooner_rank(@board.value, lifted.id))
  if was_browsing { @cancel_move() }
}

pub fn App.cancel_move(edit self) {
  :moving(move, earlier) = replace(edit @mode, :browsing) else panic("no move is being tried")
  (@board, @impact) = (move.base, earlier)
  @list_rows(move.id)
}

pub fn App.keep_move(edit self) {
  :moving(move, _) = @mode else panic("no move is being tried")
  (draft, carried) = move.outcome()
  summary = "{if move.is_upward() { "Lifted" } else { "Lowered" }} #{move.id}"
  advice = "Pick #{move.id} up again."
  @cancel_move()
  if draft == @board.backlog {
    _ = @reload_if_changed(advice)
  } else {
    @commit(draft, summary, carried, advice) catch e { @show_problem(e.message) }
  }
}

fn App.show_problem(edit self, message: Str) {
  if edit @mode is :editing(open) { open.problem = message } else { @notice = message }
}

data NotMade { message: Text }

// Makes a change that can be undone.
fn App.commit(
  edit self,
  take changed: Backlog,
  summary: Str,
  carried: [Item] = [],
  advice: Str = "Try again.",
  warning: Str = "",
) {
  // It never looks accepted without a look at the file.
  claim if succeeds {
    store.File.save returned _ or store.File.is_unchanged returned true
  }

  // What's no change on the screen still has to be saved if the file no longer agrees.
  if changed == @board.backlog {
    if not @file.is_unchanged() { _ = @switch_to(changed, summary, advice) }
    return
  }

  left = @switch_to(changed, summary, advice, carried)
  @undo.push(Version { backlog: left, summary, warning })
  @redo.clear()
  @notice = warning
}

pub fn App.undo_change(edit self) {
  Version { backlog, summary, warning } =
    copy (@undo.last() else return @show_problem("There's nothing to undo."))
  left = @switch_to(backlog.value, "Undone: {summary}", "Undo is forgotten.") catch e {
    return @show_problem(e.message)
  }

  _ = @undo.pop()
  @redo.push(Version { backlog: left, summary, warning })
}

pub fn App.redo_change(edit self) {
  Version { backlog, summary, warning } =
    copy (@redo.last() else return @show_problem("There's nothing to redo."))
  left = @switch_to(backlog.value, summary, "Redo is forgotten.") catch e {
    return @show_problem(e.message)
  }

  _ = @redo.pop()
  @undo.push(Version { backlog: left, summary, warning })
  @notice = warning
}

// Every change goes through here. It takes effect only once it's in the file, so the screen never
// shows as done what a crash would lose. Returns the backlog that was replaced.
fn App.switch_to(
  edit self,
  take changed: Backlog,
  summary: Str,
  advice: Str,
  carried: [Item] = [],
) -> Frozen<Backlog> {
  claim if succeeds {
    @board.backlog.items == old changed.items
      and @board.backlog.calendar == old changed.calendar
      and @board.backlog.spent_on_deleted == old changed.spent_on_deleted
      and result.value == old @board.backlog
      and any store.File.save(_, saved) returned _ { saved == @board.backlog }
  }

  // No change frees a number for another item, not even going back to an earlier version.
  claim if succeeds { @board.backlog.last_id >= old @board.backlog.last_id }

  // With no file, the plan on the screen may be the last copy, so a failed save never drops it.
  claim if fails and not @file.exists() {
    @board.backlog == old @board.backlog and @undo.size == old @undo.size
  }

  changed.retire_ids(@board.backlog.last_id)
  @file.save(changed) catch e {
    fail NotMade {
      message: match e {
        :unwritable(reason) => "Not changed, since it can't be saved: {reason}"
        :in_doubt(reason) => "The change may or may not have been saved: {reason}"
        :changed_elsewhere => @reload(changed, advice)
      },
    }
  }

  replaced = Frozen.of(@board.backlog)
  @show(Board.new(changed, @board.today), summary, carried)
  replaced
}

// Reloads after a save of `wanted` was refused, and returns what to tell the user.
fn App.reload(edit self, wanted: Backlog, advice: Str) -> Text {
  theirs = @file.load(@board.today) catch e {
    return "Not changed. The file was edited elsewhere, and can't be read: {e.reason}"
  }

  if not @file.exists() {
    return "Not changed. The file was moved or deleted. The next change saves this plan again."
  }

  is_wanted = theirs == wanted
  message = @take_up(theirs, advice)
  if not is_wanted { return message }

  @mode = :browsing
  "The file already has this change, and has been reloaded."
}

// Returns true if someone else has saved a change, which the screen then shows and tells of.
fn App.reload_if_changed(edit self, advice: Str) -> Bool {
  theirs = @file.load_if_changed() else return false
  @show_problem(@take_up(theirs, advice))
  true
}

// Shows what someone else has saved, and returns what to tell the user. She's given the `advice` on
// what to do next only if nothing else is in its way.
fn App.take_up(edit self, take theirs: Backlog, advice: Str) -> Text {
  // Going back to any of these versions would erase their change.
  (@undo, @redo) = ([], [])
  chosen = @selected_name()
  @show(Board.new(theirs, @board.today), "Changed elsewhere")
  if edit @mode is :editing(open) {
    dropped = open.catch_up(@board.backlog, @board.today)
    if not dropped.is_empty() {
      fields = dropped.map(each => "{each.field.label} (you had \"{each.text}\")")
      return "Someone else has changed {fields.join(", ")}. Check the form, and try again."
    }
  } else if chosen is some(name) and @selected_name() != name {
    return "The file was changed elsewhere, and {name} is no longer in this list."
  }

  "The file was changed elsewhere, and has been reloaded. {advice}"
}
