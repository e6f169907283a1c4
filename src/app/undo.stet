// Undo and redo.
part of app

// A backlog to go back or forward to, and the change that would be undone or redone. `warning` is
// shown whenever that change is made.
pub data Version { backlog: Frozen<Backlog>, summary: Text, warning: Text }

// Keeps the version that a new change has replaced.
fn App.remember(edit self, take replaced: Version) {
  @undo.push(replaced)
  @redo.clear()
}

pub fn App.undo_change(edit self) {
  Version { backlog, summary, warning } =
    copy (@undo.last() else return @show_problem("There's nothing to undo."))
  left = @switch_to(Change {
    backlog: backlog.value,
    summary: "Undone: {summary}",
    advice: "Undo is forgotten.",
  }) catch e {
    return @show_problem(e.message)
  }

  _ = @undo.pop()
  @redo.push(Version { backlog: left, summary, warning })
}

pub fn App.redo_change(edit self) {
  Version { backlog, summary, warning } =
    copy (@redo.last() else return @show_problem("There's nothing to redo."))
  left = @switch_to(Change {
    backlog: backlog.value,
    summary,
    warning,
    advice: "Redo is forgotten.",
  }) catch e {
    return @show_problem(e.message)
  }

  _ = @redo.pop()
  @undo.push(Version { backlog: left, summary, warning })
}
