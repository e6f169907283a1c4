// The state of the interface, and what the user can do to it.
import time { Date }
import ./backlog { Backlog }
import ./board { Board, Row }
import ./item { Id, Item }

pub table Tab | title: Str {
  plan        | "Plan"
  ranking     | "Ranking"
}

// The state is copied for each key, so whatever is large is Frozen.
pub data App {
  board: Frozen<Board>,
  tab: Tab = :plan,
  rows: Frozen<List<Row>> = Frozen.of(List<Row>()),
  // A position in `rows`, unless there are none.
  selected: Size = 0,
}

pub fn App.new(take backlog: Backlog, today: Date) -> App {
  var app = App { board: Frozen.of(Board.new(backlog, today)) }
  app.open_tab(:plan)
  app
}

pub fn App.selected_row(self) -> Row? { try @rows.get(@selected) }

pub fn App.item_in(self, row: Row) -> read Item? {
  match row {
    :ranked(rank) => @board.plan.placements[rank].item
    :period(_) | :last_line => none
  }
}

pub fn App.selected_id(self) -> Id? { @item_in(try @selected_row())?.id }

pub fn App.open_tab(edit self, tab: Tab) {
  id = @selected_id()
  (@tab, @selected) = (tab, 0)
  @list_rows(id)
}

pub fn App.set_today(edit self, today: Date) {
  if today != @board.today { @show(Frozen.of(Board.new(@board.backlog, today))) }
}

fn App.show(edit self, take board: Frozen<Board>) {
  id = @selected_id()
  @board = board
  @list_rows(id)
}

// Works out the tab's rows, and selects the item with this id if it's among them.
fn App.list_rows(edit self, id: Id?) {
  @rows = Frozen.of(match @tab {
    :plan => @board.plan_rows()
    :ranking => @board.ranking_rows()
  })

  @selected = min(@selected, max(@rows.size - 1, 0))
  if id is some(wanted) { @select(wanted) }
}

fn App.select(edit self, id: Id) {
  if @rows.find_where(row => @item_in(row)?.id == id) is some(at) { @selected = at }
}
