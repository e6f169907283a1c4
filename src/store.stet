// The backlog's file, which is JSON.
import io
import json { Json }
import time { Date }
import ./backlog { Backlog }
import ./calendar { Calendar }
import ./effort { Effort }
import ./item { Item }

// A file may have been edited by hand, so it's read into this record, and its items are then
// entered one by one under the backlog's rules.
data Saved { start: Date, periods: List<Effort> = [], items: List<Item> = [] }
Saved is Json { is_saved = true }

pub data Unreadable { reason: Text }

pub fn decode(bytes: [u8]) -> Backlog {
  saved = json.decode_saved<Saved>(bytes) catch e { fail Unreadable { reason: "{e}" } }
  restore(saved) catch e { fail Unreadable { reason: "{e}" } }
}

fn restore(saved: Saved) -> Backlog {
  var backlog = Backlog.new(Calendar.of(saved.start, saved.periods))
  for item in saved.items { backlog.append(item) }
  backlog
}

// A file that doesn't exist yet holds an empty backlog.
pub fn load(path: Path, today: Date) -> Backlog {
  bytes = io.read(path) catch e {
    if e.reason is :missing { return Backlog.new(Calendar.new(today)) }
    fail Unreadable { reason: e.unquoted() }
  }

  decode(bytes)
}
