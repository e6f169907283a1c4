// The state of the interface, and what the user can do to it.
import ./backlog { Backlog }

pub data App { backlog: Backlog, selected: Size = 0 }
