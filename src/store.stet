// The backlog's file, which is JSON.
import io
import json { Json }
import ./backlog { Backlog }
import ./item { Item }

// A file may have been edited by hand, so it's read into this record, and its items are then
// entered one by one under the backlog's rules.
data Saved { items: List<Item> = [] }
Saved is Json { is_saved = true }

pub data Unreadable { reason: Text }

pub fn decode(bytes: [u8]) -> Backlog {
  saved = json.decode_saved<Saved>(bytes) catch e { fail Unreadable { reason: "{e}" } }
  var backlog = Backlog.new()
  for item in saved.items {
    backlog.append(item) catch e { fail Unreadable { reason: "{e}" } }
  }

  backlog
}

// A file that doesn't exist yet holds an empty backlog.
pub fn load(path: Path) -> Backlog {
  bytes = io.read(path) catch e {
    if e.reason is :missing { return Backlog.new() }
    fail Unreadable { reason: e.unquoted() }
  }

  decode(bytes)
}
