// When the file is looked at, and what follows.
part of app

data NotMade { message: Text }

// Makes a change that can be undone.
fn App.commit(
  edit self,
  take changed: Backlog,
  summary: Str,
  carried: [Item] = [],
  advice: Str = "Try again.",
  warning: Str = "",
) {
  // It never looks accepted without a look at the file.
  claim if succeeds {
    store.File.save returned _ or store.File.is_unchanged returned true
  }

  // What's no change on the screen still has to be saved if the file no longer agrees.
  if changed == @board.backlog {
    if not @file.is_unchanged() { _ = @switch_to(changed, summary, advice) }
    return
  }

  left = @switch_to(changed, summary, advice, carried)
  @undo.push(Version { backlog: left, summary, warning })
  @redo.clear()
  @notice = warning
}

// Every change goes through here. It takes effect only once it's in the file, so the screen never
// shows as done what a crash would lose. Returns the backlog that was replaced.
fn App.switch_to(
  edit self,
  take changed: Backlog,
  summary: Str,
  advice: Str,
  carried: [Item] = [],
) -> Frozen<Backlog> {
  claim if succeeds {
    @board.backlog.items == old changed.items
      and @board.backlog.calendar == old changed.calendar
      and @board.backlog.spent_on_deleted == old changed.spent_on_deleted
      and result.value == old @board.backlog
      and any store.File.save(_, saved) returned _ { saved == @board.backlog }
  }

  // No change frees a number for another item, not even going back to an earlier version.
  claim if succeeds { @board.backlog.last_id >= old @board.backlog.last_id }

  // With no file, the plan on the screen may be the last copy, so a failed save never drops it.
  claim if fails and not @file.exists() {
    @board.backlog == old @board.backlog and @undo.size == old @undo.size
  }

  changed.retire_ids(@board.backlog.last_id)
  @file.save(changed) catch e {
    fail NotMade {
      message: match e {
        :unwritable(reason) => "Not changed, since it can't be saved: {reason}"
        :in_doubt(reason) => "The change may or may not have been saved: {reason}"
        :changed_elsewhere => @reload(changed, advice)
      },
    }
  }

  replaced = Frozen.of(@board.backlog)
  @show(Board.new(changed, @board.today), summary, carried)
  replaced
}

// Reloads after a save of `wanted` was refused, and returns what to tell the user.
fn App.reload(edit self, wanted: Backlog, advice: Str) -> Text {
  theirs = @file.load(@board.today) catch e {
    return "Not changed. The file was edited elsewhere, and can't be read: {e.reason}"
  }

  if not @file.exists() {
    return "Not changed. The file was moved or deleted. The next change saves this plan again."
  }

  is_wanted = theirs == wanted
  message = @take_up(theirs, advice)
  if not is_wanted { return message }

  @mode = :browsing
  "The file already has this change, and has been reloaded."
}

// Returns true if someone else has saved a change, which the screen then shows and tells of.
fn App.reload_if_changed(edit self, advice: Str) -> Bool {
  theirs = @file.load_if_changed() else return false
  @show_problem(@take_up(theirs, advice))
  true
}

// Shows what someone else has saved, and returns what to tell the user. She's given the `advice` on
// what to do next only if nothing else is in its way.
fn App.take_up(edit self, take theirs: Backlog, advice: Str) -> Text {
  // Going back to any of these versions would erase their change.
  (@undo, @redo) = ([], [])
  chosen = @selected_name()
  @show(Board.new(theirs, @board.today), "Changed elsewhere")
  if edit @mode is :editing(open) {
    dropped = open.catch_up(@board.backlog, @board.today)
    if not dropped.is_empty() {
      fields = dropped.map(each => "{each.field.label} (you had \"{each.text}\")")
      return "Someone else has changed {fields.join(", ")}. Check the form, and try again."
    }
  } else if chosen is some(name) and @selected_name() != name {
    return "The file was changed elsewhere, and {name} is no longer in this list."
  }

  "The file was changed elsewhere, and has been reloaded. {advice}"
}
