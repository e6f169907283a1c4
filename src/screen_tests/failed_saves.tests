// A full or failing disk, and a file that's missing or can't be read.
import system { FakeDisk }
import ../samples { ids, shop }
import ./harness { open, open_example, saved }
import ./keys {
  adding, adding_period, down, editing, enter, escape, recording, selecting, space, up,
}

with Fs, Disk, FileInfo = FakeDisk.new()

test "a change that can't be saved isn't made, and can be tried again" {
  var screen = open(shop())
  Fs.free_bytes = 0
  expect screen.press(adding("Tooltips")).contains("Not changed")
    and screen.app.board.backlog == shop()
  Fs.free_bytes = 1 << 20
  expect screen.press(enter).contains("#7 Tooltips") and saved().items.size == 7
}

test "a move that can't be saved isn't made" {
  var screen = open(shop())
  Fs.free_bytes = 0
  expect screen.press(selecting(5) + space + up + enter).contains("Not changed")
  expect screen.app.board.backlog == shop()
}

test "no kind of change is made, or lost from undo, while the disk is full or the file is damaged" {
  var screen = open(shop())
  _ = screen.press(adding_period + adding_period + "u" + selecting(1))
  (before, bytes) = (copy screen.app, copy Fs.files["backlog.json"])
  if each(false, true) { Fs.free_bytes = 0 } else { Fs.files["backlog.json"] = copy "half".bytes }

  found = copy Fs.files["backlog.json"]
  keys = each(
    "x",
    "d",
    "b",
    "h",
    "u",
    "r",
    adding_period,
    editing(:title, "Retitled"),
    recording(1, "1", "", ""),
    space + down + enter,
  )
  expect screen.press(keys).contains("Not changed") and Fs.files["backlog.json"] == found
  expect screen.app.board.backlog == before.board.backlog
  expect screen.app.undo == before.undo and screen.app.redo == before.redo

  (Fs.free_bytes, Fs.files["backlog.json"]) = (1 << 20, bytes)
  if screen.app.mode is :editing(_) { _ = screen.press(escape) }
  expect screen.press("u").contains("Undone: Added P4") and saved() == shop()
}

test "a change that's in doubt says so, and turns up at the next save if the file has it" {
  var screen = open(shop())
  faults = "errors(Disk.sync_yielding, 2, failed(other))"
  expect simulate(replay: faults, () => screen.press(selecting(1) + "d")).contains("may or may not")
  expect screen.app.board.backlog == shop()
  expect screen.press("d").contains("reloaded") and ids(saved().items) == [2, 3, 4, 5, 6]
  expect screen.app.board.backlog == saved()
}

test "an item whose save was in doubt isn't added twice" {
  var screen = open(shop())
  faults = "errors(Disk.sync_yielding, 2, failed(other))"
  expect simulate(replay: faults, () => screen.press(adding("Tooltips"))).contains("may or may not")
  text = screen.press(enter)
  _ = screen.press(enter)
  expect saved().items.count(item => item.title == "Tooltips") == 1
  expect text.contains("already has this change")
}

test "if the file is deleted while it's open, the plan stays, and trying again saves all of it" {
  var screen = open(shop())
  _ = screen.press(adding_period)
  _ = Fs.files.swap_remove("backlog.json")
  text = screen.press(adding("Tooltips"))
  expect ids(screen.app.board.backlog.items) == [1, 2, 3, 4, 5, 6]
  expect text.contains("moved or deleted") and not Fs.files.has("backlog.json")

  _ = screen.press(enter)
  expect ids(saved().items) == [1, 2, 3, 4, 5, 6, 7]
  expect screen.press("uu").contains("Undone: Added P4") and saved().calendar == shop().calendar
}

test "with a missing or unreadable file, a preview is of the screen's plan, and isn't saved" {
  (found, refusal) = each((none, "moved or deleted"), (some("half"), "can't be read"))
  var screen = open_example()
  before = saved()
  _ = Fs.files.swap_remove("backlog.json")
  if found is some(text) { Fs.files["backlog.json"] = copy text.bytes }

  expect screen.press(selecting(6) + each("s", space + "s"))
    .contains("#6 Order history 1 5 2 P3→P2")
  expect screen.press(enter).contains(refusal) and screen.app.board.backlog == before
  expect Fs.files.get("backlog.json")?.utf8() == found
}
