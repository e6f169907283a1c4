// What the screen shows, and what each key does.
import extra/term_ui as ui
import ./app { App }

// This runs again after every key, so the state is changed only inside a handler.
pub fn show(edit app: App) {
  items = app.backlog.items
  app.selected = ui.list("items", items.size, app.selected, at => {
    ui.label("{at + 1}  #{items[at].id} {items[at].title}")
  })

  if ui.is_pressed(:char('q'), help: "quit") { ui.quit() }
  ui.key_help()
}
