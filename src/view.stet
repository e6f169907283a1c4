// What the screen shows, and what each key does.
import extra/term_ui as ui
import extra/tui { Style }
import ./app { App, Tab }
import ./board { Board }
import ./dialogs
import ./item { Item }
import ./lists
import ./promises
import ./rows { muted }
import ./words

// This runs again after every key, so the state is changed only inside a handler.
pub fn show(edit app: App) {
  ui.intercept_keys(_ => {
    app.notice.clear()
    false
  })

  // These come before the list, so that they can take its keys.
  if app.mode is :moving(_, _) { moving_keys(edit app) } else { browsing_keys(edit app) }

  tab_bar(edit app)
  app.selected = rows.show(app)
  if next_step(app) is some(hint) { ui.text(hint, style: rows.caution) }
  ui.separator()
  height = details_height(app.board.value)
  if app.notice.is_empty() {
    ui.column(height: :fixed(height), () => details(app))
  } else {
    notice(app.notice, height)
  }

  impact_summary(app)
  help_line(app)
  match app.mode {
    :editing(_) => dialogs.form(edit app)
    :searching => dialogs.search(edit app)
    :reading_help => dialogs.help(edit app)
    :browsing | :moving(_, _) => {}
  }
}

fn browsing_keys(edit app: App) {
  if ui.is_pressed(:char(' ')) { app.start_move() }
  if ui.is_pressed(:char('s')) { app.make_sooner() }
  if ui.is_pressed(:char('a')) { app.add_item() }
  if ui.is_pressed(:char('b')) { app.toggle_under_way() }
  if ui.is_pressed(:char('w')) { app.record_days() }
  if ui.is_pressed(:char('h')) { app.split_selected() }
  if ui.is_pressed(:char('x')) { app.toggle_finished() }
  if ui.is_pressed(:char('n')) { app.add_period() }
  if ui.is_pressed(:enter) { app.edit_selected() }
  if ui.is_pressed(:char('d')) { app.delete_selected() }
  if ui.is_pressed(:char('u')) { app.retrace(:undo) }
  if ui.is_pressed(:char('r')) { app.retrace(:redo) }
  if ui.is_pressed(:char('/')) { app.mode = :searching }
  if ui.is_pressed(:char('?')) { app.mode = :reading_help }
  if ui.is_pressed(:char('q')) { ui.quit() }
}

// How many items Page Up and Page Down pass.
const long_step = 10

fn moving_keys(edit app: App) {
  // In the other tabs, the arrows are left to the list, so that all of a preview can be read.
  if app.tab.lists_all {
    if ui.is_pressed(:up) { app.adjust_move(move => move.step(-1)) }
    if ui.is_pressed(:down) { app.adjust_move(move => move.step(1)) }
    if ui.is_pressed(:page_up) { app.adjust_move(move => move.step(-long_step)) }
    if ui.is_pressed(:page_down) { app.adjust_move(move => move.step(long_step)) }
    if ui.is_pressed(:home) { app.adjust_move(move => move.to_top()) }
    if ui.is_pressed(:end) { app.adjust_move(move => move.to_bottom()) }
  }

  if ui.is_pressed(:char('s')) { app.make_sooner() }
  if ui.is_pressed(:enter) or ui.is_pressed(:char(' ')) { app.keep_move() }
  if ui.is_pressed(:escape) { app.cancel_move() }
}

fn help_line(app: App) {
  if app.mode is :moving(move, _) {
    ui.label(
      " Moving #{move.id}: ↑↓ rank · s sooner · Home top · Enter keep · Esc cancel",
      style: Style { color: :black, background: :yellow },
    )
  } else {
    ui.label(
      "s sooner · Space move · a add · Enter edit · u undo · ? all keys · q quit",
      style: muted,
    )
  }
}

fn tab_bar(edit app: App) {
  ui.row(gap: 2, () => {
    for at, tab in Tab.all {
      ui.row(() => {
        style = if tab == app.tab { Style { bold: true, underline: true } } else { muted }
        ui.label("{at + 1} {tab.title}", style: style)
        if ui.is_clicked() or ui.is_pressed(:char(Char(u8('1' + at)))) { app.open_tab(tab) }
      })
    }

    ui.spacer()
    ui.label(warnings(app.board.value).join(" · "), style: rows.alarm)
  })
}

// These stay in sight whichever tab is open.
fn warnings(board: Board) -> List<Text> {
  slipped = promises.slipped(board).size
  too_large = board.plan.placements.count(each => each.slot is :too_large)
  var found = List<Text>()
  if slipped > 0 { found.push("{slipped} slipped") }
  if too_large > 0 { found.push("{too_large} too large") }
  found
}

// Says what's missing before there can be a plan.
fn next_step(app: App) -> Str? {
  board = app.board.value
  if not board.backlog.calendar.periods.any(period => period.is_coming(board.today)) {
    "There are no coming periods. Press n to enter the team's days for one."
  } else if board.backlog.items.is_empty() {
    "There's no work yet. Press a to add an item."
  } else if app.rows.is_empty() {
    "There's nothing in this list."
  } else {
    none
  }
}

// Days worked take another line. It's kept for every row, so that the list doesn't change its size
// as the selection moves.
fn details_height(board: Board) -> Size {
  if board.plan.placements.all(each => each.item.records.is_empty()) { 3 } else { 4 }
}

// It stands in for the details, and takes any more lines that it needs from the list.
fn notice(text: Str, min_height: Size) {
  ui.row(() => {
    ui.column(width: :fixed(0), height: :fixed(min_height), () => {})
    ui.text(text, style: rows.alarm, width: :fill)
  })
}

// A few lines about the selected row.
fn details(app: App) {
  board = app.board.value
  match app.selected_row() else return {
    :ranked(rank) => {
      each = board.plan.placements[rank]
      ui.label(item_summary(each.item))
      ui.row(gap: 1, () => {
        if each.item.under_way { ui.label(words.under_way) }
        ui.label(words.explain_slot(board, each), style: rows.slot_style(each.slot))
      })

      rows.promise_line(board, each)
      if words.worked_so_far(each.item) is some(line) { ui.label(line) }
    }
    :finished(at) => {
      item = board.backlog.items[at]
      days = if item.records.is_empty() { "days" } else { "days left" }
      ui.label(item_summary(item))
      ui.label(
        "Its {days} count against the period it was finished in. Press x to reopen it.",
        style: muted,
      )
      rows.finished_promise_line(item)
    }
    :period(at) => {
      ui.label(words.period_title(board, at))
      ui.label(
        "Each specialty shows the days that are taken, out of those available.",
        style: muted,
      )
    }
    :heading(heading) => ui.label(heading.explanation)
  }
}

// The most that's said about a change outside the Changes tab.
const impact_lines = 3

fn impact_summary(app: App) {
  if app.impact.summary.is_empty() { return }

  rows.cut_line(app.impact.summary, muted)
  ui.column(height: :fixed(impact_lines), () => {
    if app.impact.later.is_empty() { ui.label("Nothing is pushed out.", style: rows.good) }
    room = impact_lines - if app.impact.later.is_empty() { 1 } else { 0 }
    for (heading, ranks) in lists.changes(app.impact.value).first_items(room) {
      named = ranks.map(rank => {
        each = app.board.plan.placements[rank]
        "#{each.item.id} {each.item.title} ({words.slot_change(app.impact.value, each)})"
      })

      style = if heading.is_bad { rows.caution } else { Style {} }
      ui.label("{heading.title} ({ranks.size}): {named.join(", ")}", style: style)
    }
  })
}

fn item_summary(item: Item) -> Text {
  var summary = "#{item.id} {item.title}"
  if not item.needs.is_empty() { summary += " · needs {words.id_list(item.needs)}" }
  if item.not_before is some(date) { summary += " · not before {words.date(date)}" }
  summary
}
