// The backlog's file, which is JSON.
import file_changes { Snapshot }
import io
import json { Json }
import tasks
import time { Date }
import ./backlog { Backlog, ItemCount, can_follow }
import ./calendar { Calendar }
import ./effort { Effort }
import ./item { Item, Record }

// A file may have been edited by hand, so it's read into this record, and its items are then
// entered one by one under the backlog's rules.
data Saved {
  start: Date,
  periods: List<Effort> = [],
  last_id: ItemCount = 0,
  items: List<Item> = [],
  // The backlog's `spent_on_deleted`, under the name that files have for it.
  deleted_work: List<Record> = [],
}

Saved is Json { is_saved = true }

pub data Unreadable { reason: Text }

pub fn encode(backlog: Backlog) -> Text { json.pretty(json.encode(to_saved(backlog))) + "\n" }

fn to_saved(backlog: Backlog) -> Saved {
  Saved {
    start: backlog.calendar.start,
    periods: backlog.calendar.periods.map(period => period.days),
    last_id: backlog.last_id,
    items: backlog.items,
    deleted_work: backlog.spent_on_deleted,
  }
}

// The program never saves a backlog that its own rules would refuse to read, or would read as
// another. The JSON in between is only tested.
pub proof fn what_is_saved_is_restored(backlog: Backlog) {
  claim restore(to_saved(backlog)) == backlog
}

pub fn decode(bytes: [u8]) -> Backlog {
  saved = json.decode_saved<Saved>(bytes) catch e { fail Unreadable { reason: "{e}" } }
  restore(saved) catch e { fail Unreadable { reason: "{e}" } }
}

fn restore(saved: Saved) -> Backlog {
  claim succeeds
    == (calendar.has_dates_for(saved.start, saved.periods.size)
      and every at, item in saved.items { can_follow(item, saved.items[..at]) })
  claim if succeeds {
    result.items == saved.items
      and result.spent_on_deleted == saved.deleted_work
      and result.calendar.start == saved.start
      and result.calendar.periods.map(period => period.days) == saved.periods
      and if every item in saved.items { Int(item.id) <= saved.last_id } {
        result.last_id == saved.last_id
      }
  }

  var backlog =
    Backlog.new(Calendar.of(saved.start, saved.periods), saved.last_id, saved.deleted_work)
  for item in saved.items { backlog.append(item) }
  backlog
}

// `last_seen` is what the file held when this program last read or wrote it.
pub type File { path: Path, last_seen: Frozen<Snapshot> }

pub fn File.new(take path: Path) -> File {
  File { path, last_seen: Frozen.of(Snapshot { bytes: none }) }
}

// Whether the file was there when it was last read or written. This doesn't look again.
pub fn File.was_found(self) -> Bool { @last_seen.bytes is not none }

// A file that doesn't exist yet holds an empty backlog.
pub fn File.load(edit self, today: Date) -> Backlog {
  found = file_changes.snapshot(@path) catch e { fail Unreadable { reason: e.unquoted() } }
  backlog = if found.bytes is some(bytes) {
    decode(bytes)
  } else {
    Backlog.new(Calendar.new(today))
  }

  // This comes last, so that a file that can't be understood is never saved over.
  @last_seen = Frozen.of(found)
  backlog
}

// What someone else has saved since the file was last seen, if anything. It's also none if the
// file is missing or can't be read.
pub fn File.load_if_changed(edit self) -> Backlog? {
  claim if result is none { @last_seen.bytes == old @last_seen.bytes }

  bytes = try @look()
  if @last_seen.bytes == bytes { return none }
  backlog = decode(bytes) catch _ { return none }
  @last_seen = Frozen.of(Snapshot { bytes })
  backlog
}

// Looks whether the file is there now, and holds what it did when it was last seen.
pub fn File.is_unchanged_on_disk(self) -> Bool {
  @look() is some(bytes) and @last_seen.bytes == bytes
}

// What the file holds now, or none if it's missing or can't be read.
fn File.look(self) -> List<u8>? {
  {
    // Reading a named pipe again would wait for ever.
    if io.stat(@path)?.kind == :file { file_changes.snapshot(@path).bytes } else { none }
  } catch _ {
    none
  }
}

pub type NotSaved =
  | changed_elsewhere
  // The file is as it was.
  | unwritable(Text)
  // The disk failed, and the file may or may not have the change.
  | in_doubt(Text)

// Replaces the file all at once, unless it has changed since it was last seen.
pub fn File.save(edit self, backlog: Backlog) {
  claim never uses files except [files.read, Snapshot.replace_if_unchanged]

  // It only ever replaces what it last saw, or what it has just written itself.
  claim before Snapshot.replace_if_unchanged(seen, path, data) {
    path == old @path and (seen.bytes == old @last_seen.bytes or seen.bytes == data)
  }

  claim if succeeds {
    any Snapshot.replace_if_unchanged(_, _, data) returned _ {
      data == encode(backlog).bytes and @last_seen.bytes == data
    }
  } else {
    @last_seen.bytes == old @last_seen.bytes
  }

  bytes = encode(backlog).into_bytes()
  @replace(@last_seen.value, bytes) catch e {
    if e.reason is :changed { fail NotSaved.changed_elsewhere }
    @recover(bytes, e.unquoted())
  }

  @last_seen = Frozen.of(Snapshot { bytes })
}

// The screen is frozen during a save, which waits while another copy of the program is in one.
const longest_save = 15s

fn File.replace(self, seen: Snapshot, bytes: [u8]) {
  tasks.limit_waits(longest_save, () => seen.replace_if_unchanged(@path, bytes))
}

// A save can fail after the new file has taken the old one's place. So this looks at what's there,
// and if it's the new file, saves it again to make it last.
fn File.recover(self, bytes: [u8], reason: Str) {
  found = file_changes.snapshot(@path) catch _ { fail NotSaved.in_doubt(reason) }
  if found.bytes == @last_seen.bytes { fail NotSaved.unwritable(reason) }
  if found.bytes != bytes { fail NotSaved.in_doubt(reason) }
  @replace(found, bytes) catch _ { fail NotSaved.in_doubt(reason) }
}
