// Recording the days worked with `w`.
import system { FakeDisk }
import ../rows
import ../samples { day, ids, monday, record, shop_with_promises }
import ./harness { open, open_example, outline, reopen, saved }
import ./keys {
  adding_period, down, editing, enter, escape, finished_tab, home, plan_tab, recording, selecting,
}

with Fs, Disk, FileInfo = FakeDisk.new()

test "a day's record is replaced, refused, saved and removed" {
  var screen = open_example()
  expect screen.press(recording(1, "2", "5", "0")).contains("4/5 17/18 8.5/9 now")
  expect screen.press("").contains("#1 Faster checkout · 3 3 P1")
  expect screen.press(recording(1, "2", "3", "0")).contains("#1 Faster checkout · 5 3 P1")

  (before, too_many) = (saved(), "#1 can't have more build days worked than estimated.")
  for (keys, refusal) in [
    (recording(1, "0", "5.5", "0", on: "2027-01-05"), too_many),
    (recording(1, "0", "1", "0", on: "2027-01-07"), "The day it was worked can't be after today."),
    (recording(1, "0", "1", "0", on: "P2"), "The day it was worked can't be after today."),
    (recording(1, "0", "1", "0", on: ""), "A record needs a day."),
    (editing(:building, "2"), too_many),
  ] {
    expect screen.press(keys).contains(refusal) and saved() == before
    _ = screen.press(escape)
  }

  screen = reopen(day(2))
  expect screen.press("").contains("#1 Faster checkout · 5 3 P1")
  zero = each("0", "")
  text = screen.press(recording(1, zero, zero, zero, on: each("2027-01-06", "p1")))
  expect text.contains("#1 Faster checkout 2 8 3 P1") and not text.contains("Worked so far")
  expect text.contains("Removed #1's days for 6 Jan 2027")
}

test "the form lists the latest records, newest first" {
  var screen = open_example(today: 12)
  for on in [5, 9, 3, 8, 4, 7, 6] {
    _ = screen.press(recording(11, "0", "{on}", "0", on: "2027-01-0{on}"))
  }

  text = screen.press("w")
  listed = text.lines().filter_map(line => line.cut_text("Jan 2027 0 design, ").1?.first_bytes(7))
  expect listed == ["9 build", "8 build", "7 build", "6 build", "5 build"]
  expect text.contains("Worked on 2027-01-12") and text.contains("and 2 earlier")
}

test "a row shows the days left, and the edit form and the Finished tab the whole estimate" {
  var backlog = shop_with_promises()
  record(edit backlog, 2, monday, samples.effort(1, 1.5, 0))
  var screen = open(backlog)
  text = screen.press(selecting(2))
  expect text.contains("2 #2 Gift cards · 3.5 2 P1 promised") and text.contains("""
    #2 Gift cards
    In P1, ready by 15 Jan 2027.
    Promised to Acme by 17 Jan 2027.
    Worked so far: 1 design, 1.5 build, 0 test.
    """)
  expect screen.press(enter).contains("Build days 5")

  finished = screen.press(escape + "x" + finished_tab)
  expect finished.contains("✓ #2 Gift cards 1 5 2")
  expect finished.contains(
    "Its days left count against the period it was finished in. Press x to reopen it."
  )
}

test "days worked in a period that has ended aren't taken from the next, even by finishing" {
  var screen = open_example(today: 15)
  _ = screen.press(selecting(1) + "x" + selecting(3) + "x")
  screen = reopen(day(14))
  expect screen.planned_in(2) == [2, 4]
  expect screen.press(selecting(10)).contains("No period that it's allowed in has room.")

  text = screen.press(home + recording(2, "2", "6", "2", on: "P1"))
  expect text.contains("#2 Saved payment cards · 1 2 P2") and text.contains("4/5 16/18 8/8 now")
  expect text.contains("Worked so far: 2 design, 6 build, 2 test.")
  expect text.contains("Recorded #2's days for 17 Jan 2027")
  expect screen.planned_in(2) == [2, 4, 6] and screen.ids_at(screen.app.impact.sooner) == [6, 7, 10]
  expect screen.press("x").contains("4/5 16/18 8/8 now")
  expect screen.press(finished_tab).contains("#2 Saved payment cards 2 7 4")
}

test "days worked out of turn push other work out, and can overrun a period" {
  var screen = open_example()
  before = saved()
  text = screen.press(recording(6, "0", "2", "0") + home)
  expect screen.planned_in(1) == [1, 2] and text.contains("4/5 17/18 7/9 now")
  expect text.contains("Pushed out (2): #3 Fix rounding on invoices (P1→P2), #5 Gift cards (P2→P3)")
  expect text.contains("#6 Order history (P3→P2)") and ids(saved().items) == ids(before.items)
  expect screen.press("u").contains("Undone: Recorded #6") and saved() == before

  expect screen.press(recording(11, "0", "20", "0") + home + down).contains("0/5 20/18 0/9 now")
  expect screen.planned_in(1) == [] and screen.style_of("20/18") == rows.alarm
  expect screen.ids_at(screen.app.impact.broken) == [1, 4, 5]
}

test "an item is too large only while its days left are" {
  var screen = open_example()
  _ = screen.press(adding_period)
  before = outline(screen.app, plan_tab).filter(line => line.starts_with("P"))
  expect not screen.press(recording(11, "7", "42", "11", on: "2027-01-01")).contains("too large")
  expect screen.planned_in(5) == [11]
  expect outline(screen.app, plan_tab).filter(line => line.starts_with("P"))
    == before[..4] + [Text("P5 1 Mar – 14 Mar 2027 5/5 18/18 9/9")]
  expect screen.press(selecting(12)).contains("#12 Push notifications 1 4 2 no room")
}

test "reopening an item keeps its records" {
  var screen = open_example()
  _ = screen.press(recording(6, "0", "2", "0"))
  before = saved()
  expect screen.press("x" + finished_tab + "w").contains("Select an unfinished item")
  expect screen.press("x").contains("Reopened #6") and saved() == before
}
