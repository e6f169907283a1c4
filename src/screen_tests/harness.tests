// Runs the view with no terminal, on the fake disk that each file of tests provides.
import system { FakeDisk }
import time { Date }
import extra/term_ui as ui
import extra/tui { Style }
import ../app { App }
import ../backlog { Backlog }
import ../item { Id, Item }
import ../lists { Row }
import ../samples { day, example, ids, monday, squeeze }
import ../store
import ../view
import ./keys { down, mark, shift_tab, tab, up }

with Fs, Disk, FileInfo = FakeDisk.new()

pub data Screen { app: App, session: ui.Session }

// Starts a copy of the program on the file as it is now.
pub fn reopen(today: Date = monday) -> Screen {
  Screen { app: App.open(store.File.new("backlog.json"), today), session: ui.Session.new((80, 24)) }
}

pub fn open(backlog: Backlog) -> Screen {
  Fs.files["backlog.json"] = store.encode(backlog).into_bytes()
  reopen()
}

// Opens example.json on this day of January 2027.
pub fn open_example(today: Int = 6) -> Screen {
  Fs.files["backlog.json"] = copy example
  reopen(day(today - 4))
}

pub fn saved() -> Backlog { store.decode(Fs.files["backlog.json"]) }

pub fn saved_item(id: Id) -> Item {
  backlog = saved()
  backlog.items[backlog.find(id)]
}

pub fn Screen.render(edit self) -> tui.Frame {
  @session.render((edit provider) => with ui.View = edit provider { view.show(edit @app) })
}

// Types the keys, and returns the screen's squeezed text.
pub fn Screen.press(edit self, keys: Str) -> Text {
  for at, piece in keys.split(mark).list() {
    typed = if at % 2 == 0 { Text(piece) } else { @keys_to(piece) }
    @session.send_keys(typed, uses_alt: false)
  }

  squeeze(@render().text())
}

// The keys that reach a field of the open form, or else a line of the list.
fn Screen.keys_to(edit self, place: Str) -> Text {
  _ = @render()  // This handles the keys so far.
  if @app.mode is :editing(form) {
    names = form.entries.map(entry => Text(entry.field.name))
    from = names.find(@session.focused_name() else "") else panic("no field has the focus")
    to = names.find(place) else panic("the form has no {place}")
    if to < from { shift_tab.repeat(from - to) } else { tab.repeat(to - from) }
  } else {
    from = @app.selected
    to = @app.rows.find_where(row => @name_of(row) == place) else panic("{place} isn't listed")
    if to < from { up.repeat(from - to) } else { down.repeat(to - from) }
  }
}

fn Screen.name_of(self, row: Row) -> Text? {
  if row is :period(at) { "P{at + 1}" } else { @app.item_in(row).map(item => "#{item.id}") }
}

// Clicks on these words in the screen's top line.
pub fn Screen.click(edit self, words: Str) -> Text {
  top = Text(@render().text().lines()[0])
  column = 1 + (top.find_bytes(words) else panic("the top line has no {words}"))
  @press("\x1b[<0;{column};1M\x1b[<0;{column};1m")
}

// The style of the first run of text on the screen that has these words.
pub fn Screen.style_of(edit self, text: Str) -> Style? {
  @render().runs().flat_map(line => line).first_where(run => run.text.contains(text))?.style
}

// The first word of the details, which names the selected item or period.
pub fn Screen.selected_name(edit self) -> Text {
  below = @press("").cut_text("─\n").1 else panic("there's no separator")
  Text(below.words().first() else "")
}

// The ranking on the screen, which may be a preview.
pub fn Screen.ranking(self) -> List<Int> { ids(@app.board.plan.placements.map(each => each.item)) }

pub fn Screen.planned_in(self, period: Int) -> List<Int> {
  ids(
    @app.board.plan.placements
      .filter(each => each.slot == :period(period - 1))
      .map(each => each.item)
  )
}

pub fn Screen.ids_at(self, ranks: [Size]) -> List<Int> {
  ids(ranks.map(rank => @app.board.plan.placements[rank].item))
}

// The cut lines and headings that a tab draws, with the number of each item below them.
pub fn outline(app: App, tab_key: Str) -> List<Text> {
  var screen = Screen { app, session: ui.Session.new((100, 60)) }
  text = screen.press(tab_key)
  var found = List<Text>()
  for line in text.lines()[2..] {
    if line.is_empty() { break }
    if line.starts_with("Promised") { continue }

    parts = line.words().list()
    found.push(if parts.get(1) is some(id) and id.starts_with("#") { id } else { line })
  }

  found
}
