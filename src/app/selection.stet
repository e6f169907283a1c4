// The open tab's rows, which of them is selected, and the search.
part of app

pub fn App.selected_row(self) -> Row? { try @rows.get(@selected) }

pub fn App.item_in(self, row: Row) -> read Item? {
  match row {
    :ranked(rank) => @board.plan.placements[rank].item
    :finished(at) => @board.backlog.items[at]
    :period(_) | :heading(_) => none
  }
}

pub fn App.selected_item(self) -> read Item? { @item_in(try @selected_row()) }

fn App.selected_unfinished(self) -> read Item? {
  if @selected_row() is some(:ranked(_)) { @selected_item() } else { none }
}

pub fn App.selected_id(self) -> Id? { @selected_item()?.id }

fn App.selected_period(self) -> Size? {
  if @selected_row() is some(:period(at)) { at } else { none }
}

// Such as #5 or P2.
fn App.selected_name(self) -> Text? {
  @selected_id().map(id => "#{id}") else @selected_period().map(at => words.period_name(at))
}

pub fn App.open_tab(edit self, tab: Tab) {
  id = if @mode is :moving(move, _) { some(move.id) } else { @selected_id() }
  (@tab, @selected) = (tab, 0)
  @list_rows(if tab.lists_all { id } else { none })
}

// Works out the tab's rows, and selects the item with this id if it's among them.
fn App.list_rows(edit self, id: Id?) {
  @rows = Frozen.of(match @tab {
    :plan => lists.plan_rows(@board.value)
    :ranking => lists.ranking_rows(@board.value)
    :promises => lists.promise_rows(@board.value)
    :changes => lists.change_rows(@impact.value)
    :finished => lists.finished_rows(@board.value)
  })

  @selected = min(@selected, max(@rows.size - 1, 0))
  if id is some(wanted) { @select(wanted) }
}

fn App.select(edit self, id: Id) {
  if @rows.find_where(row => @item_in(row)?.id == id) is some(at) { @selected = at }
}

fn App.select_period(edit self, at: Size) {
  if @rows.find(:period(at)) is some(row) { @selected = row }
}

// Selects the next item in the list that matches the query, going round from the end to the start.
pub fn App.find_next(edit self) {
  @mode = :browsing
  wanted = unicode.lower(unicode.trim(@query))
  for distance in 1..=@rows.size {
    at = (@selected + distance) % @rows.size
    if @item_in(@rows[at]) is some(item) and matches(item, wanted) {
      @selected = at
      return
    }
  }

  @show_problem("Nothing in this list matches \"{@query}\".")
}

// An item is found by its number, or by part of its title or its customer's name.
fn matches(item: Item, wanted: Str) -> Bool {
  wanted.trim_prefix("#") == "{item.id}"
    or unicode.lower(item.title).contains(wanted)
    or (item.promise is some(promise) and unicode.lower(promise.to).contains(wanted))
}
