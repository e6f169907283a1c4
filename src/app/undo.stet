// Undo and redo.
part of app

// A backlog to go back or forward to, and the change that would be undone or redone. `warning` is
// shown whenever that change is made.
pub data Version { backlog: Frozen<Backlog>, summary: Text, warning: Text }

// Keeps the version that a new change has replaced.
fn App.remember(edit self, take replaced: Version) {
  @undo.push(replaced)
  @redo.clear()
}

pub table Direction | summary_prefix: Str | advice: Str {
  undo              | "Undone: "          | "Undo is forgotten."
  redo              | ""                  | "Redo is forgotten."
}

fn Direction.opposite(self) -> Direction {
  if self == :undo { :redo } else { :undo }
}

fn App.versions(self, direction: Direction) -> edit List<Version> {
  if direction == :undo { @undo } else { @redo }
}

// Goes to the nearest version in this direction, and keeps the one that it leaves for the other.
pub fn App.retrace(edit self, direction: Direction) {
  Version { backlog, summary, warning } = copy (@versions(direction).last()
    else return @show_problem("There's nothing to {direction.name}."))
  change = Change {
    backlog: backlog.value,
    summary: direction.summary_prefix + summary,
    warning: if direction == :redo { warning } else { "" },
    advice: direction.advice,
  }

  replaced = @switch_to(change) catch e { return @show_problem(e.message) }
  _ = @versions(direction).pop()
  @versions(direction.opposite()).push(Version { backlog: replaced, summary, warning })
}
