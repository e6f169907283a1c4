// The boxes that open over the list.
import extra/term_ui as ui
import extra/tui { Key, Style }
import ./app { App }
import ./form { Form }
import ./item { Record }
import ./rows { alarm, muted }
import ./words

pub fn form(edit app: App) {
  :editing(shown) = app.mode else return
  ui.dialog("form", copy shown.title, width: :fixed(72), () => {
    is_submitted = if edit app.mode is :editing(open) { fields(edit open) } else { false }
    ui.label("Enter saves · Tab or ↑↓ changes field · Ctrl-U clears · Esc cancels", style: muted)
    if is_submitted and app.submit() is some(field) { ui.focus(field.name) }
    if ui.is_pressed(:escape) { app.mode = :browsing }
  })
}

// Returns true when Enter is pressed in any of them.
fn fields(edit open: Form) -> Bool {
  var is_submitted = false
  for edit entry in open.entries {
    ui.row(() => {
      has_focus = ui.has_focus(entry.field.name)
      ui.label("{if has_focus { "›" } else { " " }} {entry.field.label}", width: :fixed(15))
      if ui.text_input(entry.field.name, edit entry.text, placeholder: entry.field.hint) {
        is_submitted = true
      }
    })
  }

  ui.text(open.problem, style: alarm)
  if open.subject is :record(item) { latest_records(item.records) }
  is_submitted
}

const listed_records = 5

fn latest_records(records: [Record]) {
  if records.is_empty() { return }

  ui.label("A record replaces the one for its day, and all zeros removes it.", style: muted)
  for record in records.sorted_by(each => each.day).last_items(listed_records).reversed() {
    ui.label("  {words.date(record.day).pad_start(11)}  {words.days_by_specialty(record.days)}")
  }

  if records.size > listed_records {
    ui.label("  and {records.size - listed_records} earlier", style: muted)
  }
}

pub fn search(edit app: App) {
  ui.dialog("search", "Find", width: :fixed(60), () => {
    if ui.text_input("query", edit app.query, placeholder: "a title, a customer or #12") {
      app.find_next()
    }

    ui.label("Enter finds the next · Ctrl-U clears · Esc cancels", style: muted)
    if ui.is_pressed(:escape) { app.mode = :browsing }
  })
}

const keys: List<(Text, Text)> = [
  ("↑ ↓", "Select a line; also Page Up, Page Down, Home and End"),
  ("1 to 5", "Open a tab"),
  ("/", "Find an item"),
  ("s", "Preview the item a period sooner; again for another"),
  ("Space", "Pick the item up, to preview any move with ↑ and ↓"),
  ("a", "Add an item"),
  ("n", "Add the next period"),
  ("Enter", "Edit the item and its promise, or the period's days"),
  ("b", "Begin the item, or pause it if it's under way (▸)"),
  ("w", "Record the days worked on the item"),
  ("h", "Split the item into halves"),
  ("x", "Mark the item as finished, or reopen it"),
  ("d", "Delete the item, or the last period"),
  ("u r", "Undo, redo"),
  ("q", "Quit; each change is already saved"),
]

pub fn help(edit app: App) {
  ui.dialog("help", "Keys", width: :fixed(68), () => {
    for (key, action) in keys {
      ui.row(() => {
        ui.label(key, style: Style { bold: true }, width: :fixed(8))
        ui.label(action)
      })
    }

    ui.label("Esc closes this", style: muted)
    if [Key.escape, Key.enter, Key.char('?'), Key.char('q')].any(key => ui.is_pressed(key)) {
      app.mode = :browsing
    }
  })
}
