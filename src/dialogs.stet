// The boxes that open over the list.
import extra/term_ui as ui
import ./app { App }
import ./form { Form }
import ./rows { alarm, muted }

pub fn form(edit app: App) {
  :editing(shown) = app.mode else return
  ui.dialog("form", copy shown.title, width: :fixed(72), () => {
    is_submitted = if edit app.mode is :editing(open) { fields(edit open) } else { false }
    ui.label("Enter saves · Tab or ↑↓ changes field · Ctrl-U clears · Esc cancels", style: muted)
    if is_submitted and app.submit() is some(field) { ui.focus(field.name) }
    if ui.is_pressed(:escape) { app.mode = :browsing }
  })
}

// Returns true when Enter is pressed in any of them.
fn fields(edit open: Form) -> Bool {
  var is_submitted = false
  for edit entry in open.entries {
    ui.row(() => {
      has_focus = ui.has_focus(entry.field.name)
      ui.label("{if has_focus { "›" } else { " " }} {entry.field.label}", width: :fixed(15))
      if ui.text_input(entry.field.name, edit entry.text, placeholder: entry.field.hint) {
        is_submitted = true
      }
    })
  }

  ui.text(open.problem, style: alarm)
  is_submitted
}
