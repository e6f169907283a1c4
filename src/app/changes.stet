// The change that each key or form makes to the backlog.
part of app

pub fn App.add_item(edit self) { @mode = :editing(Form.for_new_item()) }

pub fn App.add_period(edit self) {
  @mode = :editing(Form.for_new_period(@board.backlog.calendar, @board.today) catch e {
    return @show_problem("{e}")
  })
}

pub fn App.edit_selected(edit self) {
  row = @selected_row() else return
  if row is :period(at) { @mode = :editing(Form.for_period(at, @board.period(at))) }
  if @item_in(row) is some(item) { @mode = :editing(Form.for_item(item)) }
}

pub fn App.record_days(edit self) {
  item =
    @selected_unfinished() else return @show_problem("Select an unfinished item to record days on.")
  @mode = :editing(Form.for_record(item, @board.today))
}

// Applies the open form and closes it. If that's refused, the form stays open and says why, and
// this returns the field to correct, if there is one.
pub fn App.submit(edit self) -> Field? {
  :editing(open) = @mode else return none
  var draft = copy @board.backlog
  applied = open.apply(edit draft, @board.today) catch e {
    @check_file() catch reloaded {
      @show_problem(reloaded.message)
      return none
    }

    (problem, field) = match e {
      form.Invalid(invalid) => (invalid.message, invalid.field)
      backlog.Refusal(refusal) => ("{refusal}", none)
    }

    @show_problem(problem)
    return field
  }

  @commit(Change { backlog: draft, summary: applied.summary, carried: applied.lifted }) catch e {
    @show_problem(e.message)
    return none
  }

  @mode = :browsing
  if applied.item is some(id) { @select(id) }
  if applied.period is some(at) { @select_period(at) }
  none
}

// Marks the selected item as finished today, or reopens it if it already is.
pub fn App.toggle_finished(edit self) {
  item = @selected_item() else return @show_problem("Select an item to finish.")
  is_open = item.finished_on is none
  summary = "{if is_open { "Finished" } else { "Reopened" }} #{item.id}"

  var draft = copy @board.backlog
  {
    if is_open {
      _ = draft.update(Item { ..item, finished_on: @board.today, under_way: false })
    } else {
      draft.requeue(draft.find(item.id))
    }
  } catch e {
    return @show_problem("{e}")
  }

  @commit(Change { backlog: draft, summary }) catch e { @show_problem(e.message) }
}

// Begins the selected item, or pauses it if it's under way.
pub fn App.toggle_under_way(edit self) {
  item =
    @selected_unfinished() else return @show_problem("Select an unfinished item to begin or pause.")
  (id, was_queued) = (item.id, item.is_queued())

  var draft = copy @board.backlog
  {
    at = draft.find(id)
    if was_queued { draft.begin(at) } else { draft.requeue(at) }
  } catch e {
    return @show_problem("{e}")
  }

  summary = "{if was_queued { "Began" } else { "Paused" }} #{id}"
  @commit(Change { backlog: draft, summary }) catch e {
    // If a reload has brought in the same change, trying again would take it back.
    if @selected_unfinished() is some(now) and now.id == id and now.is_queued() != was_queued {
      state = if was_queued { "under way" } else { "paused" }
      @show_problem("The file was changed elsewhere, and #{id} is already {state}.")
    } else {
      @show_problem(e.message)
    }
  }
}

pub fn App.split_selected(edit self) {
  id = @selected_unfinished()?.id else return @show_problem("Select an unfinished item to split.")

  var draft = copy @board.backlog
  first = draft.split(draft.find(id)) catch e { return @show_problem("{e}") }
  summary = "Split #{id} into #{first} and #{id}"
  @commit(Change { backlog: draft, summary }) catch e { return @show_problem(e.message) }

  // The Changes tab lists the item only if the split has changed its delivery day.
  if @selected_id() != id {
    @open_tab(:plan)
    @select(id)
  }
}

pub fn App.delete_selected(edit self) {
  var draft = copy @board.backlog, warning = ""
  summary = if @selected_item() is some(item) {
    draft.remove(item.id) catch e { return @show_problem("{e}") }
    warning = words.deletion_warning(item)
    "Deleted #{item.id} {item.title}"
  } else if @selected_period() is some(at) and at == draft.calendar.periods.size - 1 {
    draft.remove_last_period()
    "Deleted {words.period_name(at)}"
  } else {
    return @show_problem("Select an item or the last period to delete.")
  }

  @commit(Change { backlog: draft, summary, warning }) catch e { @show_problem(e.message) }
}
