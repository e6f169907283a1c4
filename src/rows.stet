// Draws the list of items and cut lines.
import extra/term_ui as ui
import extra/tui { Style }
import ./app { App }
import ./board { Board }
import ./effort { Effort, Specialty, format_days }
import ./item { Item }
import ./plan { Placement, Slot }
import ./promises
import ./words

pub const muted = Style { dim: true }
pub const alarm = Style { color: :red, bold: true }
pub const caution = Style { color: :yellow }
pub const good = Style { color: :green }
const bad_line_style = Style { color: :magenta, bold: true }
const line_style = Style { color: :cyan, bold: true }

const status_width = 19
const scrollbar_width = 1

// The widths of the columns that depend on the backlog.
data Widths { rank: Size, id: Size, days: Size }

fn measure(board: Board) -> Widths {
  var days = "Design".size
  for at in 0..board.backlog.calendar.periods.size {
    for specialty in Specialty.all { days = max(days, words.usage(board, at, specialty).size) }
  }

  highest_id = board.backlog.items.max_by(item => item.id)?.id else 1
  Widths {
    rank: max("{board.backlog.items.size}".size, "Rank".size),
    id: "#{highest_id}".size,
    days,
  }
}

// Returns the position of the selected row.
pub fn show(app: App) -> Size {
  widths = measure(app.board.value)
  ui.row(gap: 1, style: muted, () => {
    ui.label("Rank", align: :right, width: :fixed(widths.rank))
    ui.label("Item", width: :fill)
    day_cells(widths, (specialty, width) => ui.label(specialty.title, align: :right, width: width))
    ui.label(
      if app.tab == :finished { " Finished" } else { " Period" },
      width: :fixed(status_width + scrollbar_width),
    )
  })

  ui.list("rows", app.rows.size, app.selected, takes_focus: false, at => match app.rows[at] {
    :period(period) => period_line(app.board.value, period, widths)
    :heading(heading) =>
      cut_line(heading.title, if heading.is_bad { bad_line_style } else { line_style })
    :ranked(rank) => ranked_item(app, rank, widths)
    :finished(position) => finished_item(app.board.backlog.items[position], widths)
  })
}

fn day_cells(widths: Widths, cell: fn(Specialty, ui.Length)) {
  for specialty in Specialty.all { cell(specialty, :fixed(widths.days)) }
}

pub fn cut_line(title: Str, style: Style) {
  ui.row(width: :fill, style: style, () => {
    ui.label("━━ {title} ")
    ui.with_size(height: :fixed(1), (columns, _) => ui.label("━".repeat(columns)))
  })
}

fn period_line(board: Board, at: Size, widths: Widths) {
  ui.row(gap: 1, () => {
    cut_line(words.period_title(board, at), line_style)
    day_cells(widths, (specialty, width) => {
      style = usage_style(board, at, specialty)
      ui.label(words.usage(board, at, specialty), style: style, align: :right, width: width)
    })

    // Only coming periods have a line, so one that has begun is the present one.
    is_present = board.period(at).has_begun(board.today)
    ui.label(if is_present { " now" } else { "" }, style: line_style, width: :fixed(status_width))
  })
}

fn usage_style(board: Board, at: Size, specialty: Specialty) -> Style {
  if board.is_overrun(at, specialty) { return alarm }

  is_full = board.plan.room[at].days(specialty) == 0
  if is_full { Style { ..caution, bold: true } } else { line_style }
}

fn ranked_item(app: App, rank: Size, widths: Widths) {
  board = app.board.value
  each = board.plan.placements[rank]
  ui.row(gap: 1, () => {
    ui.label("{rank + 1}", style: muted, align: :right, width: :fixed(widths.rank))
    item_cells(each.item, each.item.days_left(), widths)
    ui.row(width: :fixed(status_width), () => {
      ui.label(
        " {words.slot_change(app.impact.value, each)}",
        style: slot_style(each.slot),
        width: :fill,
      )
      if each.item.promise is not none {
        mark = if promises.has_slipped(board, each) { "SLIPPED" } else { "promised" }
        ui.label(mark, style: promise_style(board, each))
      }
    })
  })

  if app.tab == :promises {
    ui.row(padding: (widths.rank + 1, 0), () => promise_line(board, each))
  }
}

fn finished_item(item: Item, widths: Widths) {
  day = item.finished_on else panic("the row is a finished item's")
  ui.row(gap: 1, () => {
    ui.label("✓", style: good, align: :right, width: :fixed(widths.rank))
    item_cells(item, item.estimate, widths)
    ui.row(width: :fixed(status_width), () => {
      ui.label(" {words.date(day)}", width: :fill)
      if promises.days_finished_late(item) is not none { ui.label("LATE", style: alarm) }
    })
  })
}

pub fn finished_promise_line(item: Item) {
  if words.explain_finished_promise(item) is some(line) {
    ui.label(line, style: if promises.days_finished_late(item) is none { good } else { alarm })
  }
}

pub fn promise_line(board: Board, each: Placement) {
  if words.explain_promise(board, each) is some(line) {
    ui.label(line, style: promise_style(board, each))
  }
}

fn promise_style(board: Board, each: Placement) -> Style {
  if promises.has_slipped(board, each) { alarm } else { good }
}

fn item_cells(item: Item, work: Effort, widths: Widths) {
  ui.label("#{item.id}", style: muted, width: :fixed(widths.id))
  if item.under_way { ui.label("▸", style: good, width: :fixed(1)) }
  ui.label(item.title, width: :fill)
  day_cells(widths, (specialty, width) => {
    days = work.days(specialty)
    ui.label(if days == 0 { "·" } else { format_days(days) }, align: :right, width: width)
  })
}

pub fn slot_style(slot: Slot) -> Style {
  match slot {
    :period(_) => Style {}
    :too_large => alarm
    :waiting(_) | :no_room => caution
  }
}
