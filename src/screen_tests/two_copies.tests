// Two copies of the program on one file: when a change elsewhere is noticed, and what follows.
import system { FakeDisk }
import ../samples { day, ids, shop, shop_with_promises }
import ./harness { Screen, open, open_example, reopen, saved, saved_item }
import ./keys {
  adding, adding_period, down, editing, end, enter, escape, home, plan_tab, promises_tab,
  ranking_tab, recording, retyping, selecting, selecting_period, space, typing,
}

with Fs, Disk, FileInfo = FakeDisk.new()

const reloaded = "The file was changed elsewhere, and has been reloaded."

// My screen and theirs, on one file. They have #1 selected, and a change to undo and one to redo.
fn open_two(earlier_keys: Str = "") -> (Screen, Screen) {
  var theirs = open(shop_with_promises())
  _ = theirs.press(earlier_keys + adding_period + adding_period + "u" + selecting(1))
  (reopen(), theirs)
}

// Each kind of change that someone else can make, after `open_two`, and none at all.
fn any_change() -> Text {
  each(
    "",
    "d",
    "x",
    "b",
    "h",
    "u",
    "r",
    adding("New"),
    adding_period,
    editing(:title, "Retitled"),
    recording(1, "1", "", ""),
    space + end + enter,
    selecting_period(1) + editing(:design, "41"),
  )
}

test "two people on one file both keep their changes" {
  var mine = open(shop()), theirs = reopen()
  _ = theirs.press(adding("Theirs"))
  expect mine.press(adding("Mine")).contains("changed elsewhere")
  _ = mine.press(enter)
  expect saved().items[6..].map(item => "{item.id} {item.title}") == ["7 Theirs", "8 Mine"]
}

test "undo never erases someone else's change" {
  var mine = open(shop())
  _ = mine.press(adding("Mine"))
  var theirs = reopen()
  _ = theirs.press(adding("Theirs"))
  expect mine.press("u").contains("changed elsewhere")
    and mine.press("u").contains("nothing to undo")
  expect saved().items.size == 8
}

test "I'm not told to try again to undo what a reload has made final" {
  var mine = open(shop())
  _ = mine.press(adding("Mine"))
  var theirs = reopen()
  _ = theirs.press(adding("Theirs"))
  text = mine.press("u")
  expect not text.contains("Try again") and text.contains("Undo is forgotten.")
}

test "redo never erases someone else's change" {
  var mine = open_example()
  _ = mine.press(selecting(3) + "xu")
  var theirs = reopen(day(2))
  _ = theirs.press(selecting(6) + editing(:title, "Past orders"))

  text = mine.press("r")
  expect text.contains("{reloaded} Redo is forgotten.") and text.contains("#6 Past orders")
  expect mine.ranking().has(3) and saved_item(3).finished_on is none
  expect mine.press("r").contains("There's nothing to redo.")
}

test "a move that a reload has dropped says to pick the item up again" {
  var mine = open(shop()), theirs = reopen()
  _ = mine.press(selecting(5) + space + home)
  _ = theirs.press(adding("Theirs"))
  expect mine.press(enter).contains("Pick #5 up again.")
  _ = mine.press(space + home + enter)
  expect ids(saved().items) == [4, 5, 1, 2, 3, 6, 7]
}

test "I'm not told to try again to delete an item that someone else has just finished" {
  var mine = open(shop()), theirs = reopen()
  _ = mine.press(selecting(1))
  _ = theirs.press(selecting(1) + "x")
  text = mine.press("d")
  expect not text.contains("Try again") and text.contains("#1 is no longer in this list.")
}

test "trying again to delete a period deletes the period, though the lines above it have changed" {
  var mine = open(shop()), theirs = reopen()
  _ = mine.press(selecting_period(3))
  _ = theirs.press(adding("One") + adding("Two"))
  expect mine.press("d").contains("Try again")
  _ = mine.press("d")
  expect ids(saved().items) == [1, 2, 3, 4, 5, 6, 7, 8] and saved().calendar.periods.size == 2
}

test "I'm not told to try again to begin or pause an item once someone else has" {
  (keys, state) = each(("", "under way"), ("b", "paused"))
  var mine = open(shop())
  _ = mine.press(selecting(1) + keys)
  var theirs = reopen()
  _ = theirs.press(selecting(1) + "b" + adding("Theirs"))
  text = mine.press("b")
  expect text.contains("#1 is already {state}.") and not text.contains("Try again")
  expect saved() == theirs.app.board.backlog
}

test "whatever someone else did, the key that I'm told to try again is for the same line" {
  // Each of the plan's ten lines in turn.
  to_line = down.repeat(each(0..10))
  var mine = open(shop()), theirs = reopen()
  _ = mine.press(to_line)
  chosen = mine.selected_name()
  _ = theirs.press(
    each(
      to_line + "d",
      to_line + "x",
      selecting(1) + "d",
      adding("One") + adding("Two"),
      selecting_period(1) + enter + typing(:building, "0") + enter,
    )
  )
  if mine.press(each("d", "x", "h")).contains("Try again") {
    _ = mine.press(escape)  // This only clears the message.
    expect mine.selected_name() == chosen
  }
}

test "for every kind of change, I'm told to try again just if the same key would then save it" {
  (opening, key) = each(
    ("", "d"),
    ("", "x"),
    ("", "b"),
    ("", "h"),
    ("", "u"),
    ("", "r"),
    ("a" + typing(:title, "New"), enter),
    ("n", enter),
    ("w" + typing(:design, "1"), enter),
    (enter + typing(:title, "!"), enter),
    (selecting_period(1) + enter + typing(:design, "1"), enter),
    (space + down, enter),
    (space + down, space),
    (selecting(5) + "s", enter),
  )

  var mine = open(shop())
  _ = mine.press(adding_period + adding_period + "u" + selecting(1) + opening)
  var theirs = reopen()
  _ = theirs.press(adding("Theirs"))
  is_told = mine.press(key).contains("Try again")
  _ = mine.press(key)
  expect is_told == (saved() != theirs.app.board.backlog)
}

test "I'm never told to try again when the file already has my change" {
  keys = each(
    selecting(1) + "d",
    selecting(1) + "x",
    selecting(1) + "b",
    selecting(1) + "h",
    recording(1, "1", "", ""),
    adding("New"),
    adding_period,
    selecting_period(1) + editing(:design, "41"),
    selecting(1) + editing(:title, "Retitled"),
    selecting(1) + space + down + enter,
  )
  var mine = open(shop()), theirs = reopen()
  last = keys.size - 1
  _ = mine.press(keys[..last])
  _ = theirs.press(keys)
  expect not mine.press(keys[last..]).contains("Try again") and mine.app.mode is :browsing
  expect mine.app.board.backlog == theirs.app.board.backlog and saved() == mine.app.board.backlog
}

test "s and Space reload a file that has changed, and preview nothing until they're pressed again" {
  var mine = open_example()
  _ = mine.press(adding_period + selecting(6))
  var theirs = reopen(day(2))
  _ = theirs.press(selecting(4) + "d")
  found = copy Fs.files["backlog.json"]

  text = mine.press(each("s", space))
  expect mine.app.mode is :browsing and text.contains("{reloaded} Try again.")
  expect mine.planned_in(2) == [5, 6] and mine.app.undo.is_empty()

  preview = mine.press("s")
  expect mine.ranking()[..5] == [1, 6, 2, 3, 5] and preview.contains("Order history 1 5 2 P2→P1")
  expect preview.contains("Pushed out (1): #2 Saved payment cards (P1→P2)")
  expect Fs.files["backlog.json"] == found
}

test "whatever someone else did, s and Space answer from the file's plan, and don't write it" {
  var (mine, theirs) = open_two()
  _ = mine.press(
    each(plan_tab + selecting(1), ranking_tab + selecting(5), promises_tab + selecting(3))
  )
  _ = theirs.press(any_change())
  (found, is_stale) = (copy Fs.files["backlog.json"], mine.app.board.backlog != saved())

  text = mine.press(each("s", space))
  expect saved()
    == if mine.app.mode is :moving(move, _) { move.base.backlog } else { mine.app.board.backlog }
  expect text.contains("changed elsewhere") == is_stale and Fs.files["backlog.json"] == found
  if is_stale { expect mine.app.mode is :browsing }
}

test "a form that changes nothing on my screen still notices someone else's change" {
  var mine = open_example()
  _ = mine.press(recording(3, "0", "1", "0"))
  var second = reopen(day(2))
  _ = second.press(recording(3, "0", "2", "0"))

  text = mine.press(recording(3, "0", "1", "0"))
  expect mine.app.mode is :editing(_) and text.contains(reloaded)
  expect text.contains("6 Jan 2027 0 design, 2 build, 0 test")
  _ = mine.press(retyping(:building, "1") + enter)
  expect saved_item(3).records.map(each => each.days) == [samples.effort(0, 1, 0)]

  var third = reopen(day(2))
  _ = third.press(selecting(6) + editing(:title, "Past orders"))
  expect mine.press(selecting(6) + enter + enter).contains("Title Past orders")
  expect mine.app.mode is :editing(_)
}

const with_records =
  recording(6, "1", "", "", on: "2027-01-01") + recording(6, "2", "", "", on: "2027-01-02")

// Opens each form, and retypes what's there or types nothing. #6 has the records of `with_records`.
fn unchanged_form() -> Text {
  each(
    selecting_period(1) + enter,
    selecting_period(1) + enter + retyping(:design, "4.0"),
    selecting(6) + enter,
    selecting(6) + enter + typing(:title, " "),
    selecting(6) + "w",
    selecting(6) + "w" + retyping(:worked_on, "2027-01-01") + typing(:design, "1"),
    selecting(6) + "w" + retyping(:worked_on, "2027-01-02") + typing(:design, "2"),
  )
}

test "whatever someone else did, Enter in a form or a preview notices, even with nothing to save" {
  set_time_limit(120s)
  var (mine, theirs) = open_two(with_records)
  is_form = each(true, false)
  mistaken = [
    selecting_period(1) + enter + typing(:design, "x"),
    "a",
    "n" + typing(:design, "x"),
    selecting(6) + enter + typing(:needs, "7"),
    selecting(6) + "w" + typing(:design, "9"),
  ]
  _ = mine.press(
    if not is_form {
      selecting(1) + space
    } else if each(true, false) {
      unchanged_form()
    } else {
      each(mistaken)
    }
  )

  _ = theirs.press(any_change())
  (found, is_stale) = (copy Fs.files["backlog.json"], mine.app.board.backlog != saved())
  text = mine.press(enter)
  expect mine.app.board.backlog == saved() and Fs.files["backlog.json"] == found
  expect (text.contains("elsewhere") or text.contains("Someone else has changed")) == is_stale
  if is_stale { expect (mine.app.mode is :editing(_)) == is_form }
}

test "if nobody has changed anything, a form just closes, with nothing to save or undo" {
  var (screen, _) = open_two(with_records)
  Fs.free_bytes = 0
  _ = screen.press(unchanged_form() + enter)
  expect screen.app.mode is :browsing and screen.press("u").contains("nothing to undo")
}

test "a form with no change doesn't close while the file is missing or unreadable" {
  var (screen, _) = open_two(with_records)
  (before, is_missing) = (saved(), each(true, false))
  _ = Fs.files.swap_remove("backlog.json")
  if not is_missing { Fs.files["backlog.json"] = copy "half".bytes }

  expect screen.press(unchanged_form() + enter).contains("Not changed")
  expect Fs.files.has("backlog.json") != is_missing
  _ = screen.press(enter)
  if is_missing {
    expect screen.app.mode is :browsing and saved() == before and screen.app.undo.is_empty()
  } else {
    expect screen.app.mode is :editing(_) and Fs.files["backlog.json"] == "half"
  }
}
