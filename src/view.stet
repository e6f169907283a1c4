// What the screen shows, and what each key does.
import extra/term_ui as ui
import extra/tui { Style }
import ./app { App, Tab }
import ./board { Board }
import ./dialogs
import ./item { Item }
import ./rows { muted }
import ./words

// This runs again after every key, so the state is changed only inside a handler.
pub fn show(edit app: App) {
  ui.intercept_keys(_ => {
    app.notice.clear()
    false
  })

  tab_bar(edit app)
  app.selected = rows.show(app)
  if next_step(app.board.value) is some(hint) { ui.text(hint, style: rows.caution) }
  ui.separator()
  ui.column(height: :fixed(2), () => {
    if app.notice.is_empty() { details(app) } else { ui.text(app.notice, style: rows.alarm) }
  })

  browsing_keys(edit app)
  ui.key_help()
  dialogs.form(edit app)
}

fn browsing_keys(edit app: App) {
  if ui.is_pressed(:char('a'), help: "add") { app.add_item() }
  if ui.is_pressed(:char('n'), help: "new period") { app.add_period() }
  if ui.is_pressed(:enter, help: "edit") { app.edit_selected() }
  if ui.is_pressed(:char('q'), help: "quit") { ui.quit() }
}

fn tab_bar(edit app: App) {
  ui.row(gap: 2, () => {
    for at, tab in Tab.all {
      ui.row(() => {
        style = if tab == app.tab { Style { bold: true, underline: true } } else { muted }
        ui.label("{at + 1} {tab.title}", style: style)
        if ui.is_clicked() or ui.is_pressed(:char(Char(u8('1' + at)))) { app.open_tab(tab) }
      })
    }
  })
}

// Says what's missing before there can be a plan.
fn next_step(board: Board) -> Str? {
  if not board.backlog.calendar.periods.any(period => period.last_day >= board.today) {
    "There are no coming periods. Press n to enter the team's days for one."
  } else if board.backlog.items.is_empty() {
    "There's no work yet. Press a to add an item."
  } else {
    none
  }
}

// Two lines about the selected row.
fn details(app: App) {
  board = app.board.value
  match app.selected_row() else return {
    :ranked(rank) => {
      each = board.plan.placements[rank]
      ui.label(item_summary(each.item))
      ui.label(words.explain_slot(board, each), style: rows.slot_style(each.slot))
    }
    :period(at) => {
      ui.label(words.period_title(board, at))
      ui.label(
        "Each specialty shows the days that are taken, out of those available.",
        style: muted,
      )
    }
    :last_line => ui.label("The items below this line have no place in the coming periods.")
  }
}

fn item_summary(item: Item) -> Text {
  var summary = "#{item.id} {item.title}"
  if not item.needs.is_empty() { summary += " · needs {words.id_list(item.needs)}" }
  if item.not_before is some(date) { summary += " · not before {words.date(date)}" }
  summary
}
