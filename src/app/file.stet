// When the file is looked at, and what follows. Once it's open, only this part reads or writes it.
//
// A key that changes the backlog looks as it saves, in `switch_to`. A key that gives an answer and
// saves nothing looks in `check_file`. If either finds someone else's change, `reload` shows it,
// and the key fails with NotDone.
part of app

// `message` is what to tell the user.
data NotDone { message: Text }

const try_again = "Try again."

// A new backlog, and what's said about it.
data Change {
  backlog: Backlog,
  summary: Text,
  // The items that changed rank only because another did.
  carried: List<Item> = [],
  // Shown whenever the change is made, even by redo.
  warning: Text = "",
  // What to do next, if someone else's change gets in first.
  advice: Text = try_again,
}

// Makes a change that can be undone.
fn App.commit(edit self, take change: Change) {
  // It never looks accepted without a look at the file.
  claim if succeeds {
    store.File.save returned _ or store.File.is_unchanged_on_disk returned true
  }

  // A form that changes nothing on the screen is still saved, if the file no longer agrees.
  is_new = change.backlog != @board.backlog
  if not is_new and @file.is_unchanged_on_disk() { return }

  (summary, warning) = (copy change.summary, copy change.warning)
  replaced = @switch_to(change)
  if is_new { @remember(Version { backlog: replaced, summary, warning }) }
}

// The same for a move. One that goes nowhere is never saved.
fn App.commit_move(edit self, take change: Change) {
  if change.backlog == @board.backlog { @check_file(change.advice) } else { @commit(change) }
}

// This is for a preview, which is often read and then canceled, for a move that goes nowhere, and
// for a form's mistake, which may be out of date. None of them reaches a save. A file that's
// missing or can't be read is left for the next save to notice.
fn App.check_file(edit self, advice: Str = try_again) {
  claim never uses files except [files.read]

  theirs = @file.load_if_changed() else return
  fail NotDone { message: @reload(theirs, advice) }
}

// Every change goes through here. It takes effect only once it's in the file, so the screen never
// shows as done what a crash would lose. Returns the backlog that was replaced.
fn App.switch_to(edit self, take change: Change) -> Frozen<Backlog> {
  claim if succeeds {
    @board.backlog.items == old change.backlog.items
      and @board.backlog.calendar == old change.backlog.calendar
      and @board.backlog.spent_on_deleted == old change.backlog.spent_on_deleted
      and result.value == old @board.backlog
      and any store.File.save(_, saved) returned _ { saved == @board.backlog }
  }

  // No change frees a number for another item, not even going back to an earlier version.
  claim if succeeds { @board.backlog.last_id >= old @board.backlog.last_id }

  // With no file, the plan on the screen may be the last copy, so a failed save never drops it.
  claim if fails and not @file.was_found() {
    @board.backlog == old @board.backlog and @undo.size == old @undo.size
  }

  change.backlog.retire_ids(@board.backlog.last_id)
  if @save_or_load(change.backlog) is some(theirs) {
    fail NotDone { message: @reload(theirs, change.advice, unsaved: change.backlog) }
  }

  replaced = Frozen.of(@board.backlog)
  @show(Board.new(take change.backlog, @board.today), change.summary, change.carried)
  @notice = change.warning
  replaced
}

// Saves the backlog, unless someone else has saved first. Then it returns what they saved.
fn App.save_or_load(edit self, backlog: Backlog) -> Backlog? {
  @file.save(backlog) catch e {
    return match e {
      :unwritable(reason) => fail NotDone {
        message: "Not changed, since it can't be saved: {reason}",
      }
      :in_doubt(reason) => fail NotDone {
        message: "The change may or may not have been saved: {reason}",
      }
      :changed_elsewhere => @load_theirs()
    }
  }

  none
}

fn App.load_theirs(edit self) -> Backlog {
  theirs = @file.load(@board.today) catch e {
    fail NotDone {
      message: "Not changed. The file was edited elsewhere, and can't be read: {e.reason}",
    }
  }

  if not @file.was_found() {
    fail NotDone {
      message: "Not changed. The file was moved or deleted. The next change saves this plan again.",
    }
  }

  theirs
}

// Shows what someone else has saved, and returns what to tell the user. She's given the `advice` on
// what to do next only if nothing else is in its way. `unsaved` is what she tried to save, if
// anything.
fn App.reload(edit self, take theirs: Backlog, advice: Str, unsaved: read Backlog? = none) -> Text {
  // Going back to any of these versions would erase their change.
  (@undo, @redo) = ([], [])
  chosen = @selected_name()
  @show(Board.new(theirs, @board.today), "Changed elsewhere")
  if unsaved is some(wanted) and wanted == @board.backlog {
    @mode = :browsing
    return "The file already has this change, and has been reloaded."
  }

  if edit @mode is :editing(open) {
    dropped = open.catch_up(@board.backlog, @board.today)
    if not dropped.is_empty() {
      fields = dropped.map(each => "{each.field.label} (you had \"{each.text}\")")
      return "Someone else has changed {fields.join(", ")}. Check the form, and try again."
    }
  } else if chosen is some(name) and @selected_name() != name {
    return "The file was changed elsewhere, and {name} is no longer in this list."
  }

  "The file was changed elsewhere, and has been reloaded. {advice}"
}
