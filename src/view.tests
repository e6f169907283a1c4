import system { FakeDisk }
import ./app { Tab }
import ./board { Board }
import ./effort { Specialty, format_days }
import ./impact
import ./item { Id }
import ./plan
import ./promises
import ./report
import ./rows
import ./samples {
  backlog_needing, day, ids, model_left, monday, record, shop, shop_with_promises, tight,
}
import ./words
import ./screen_tests/harness { open, open_example, outline, reopen, saved, saved_item }
import ./screen_tests/keys {
  adding, adding_period, beginning, changes_tab, down, editing, end, enter, escape, estimating,
  finding, finished_tab, home, page_down, page_up, plan_tab, promises_tab, ranking_tab, recording,
  retyping, selecting, selecting_period, space, typing, up,
}

with Fs, Disk, FileInfo = FakeDisk.new()

test "a lift is previewed, with what it carries and pushes out, and saved only when it's kept" {
  var screen = open(shop_with_promises())
  text = screen.press(selecting(5) + space + home)
  expect text.contains("1 #4 Audit log · 2 1 P2→P1\n2 #5 Export 1 3 0.5 P3→P1\n3 #1 Checkout")
  expect text.contains("If #5 moves here\nPromises broken (2): #2 Gift cards (P1→P2), #3 Search")
  expect text.contains("Carried along (1): #4 Audit log") and saved() == shop_with_promises()

  expect screen.press(enter).contains("Lifted #5\nPromises broken (2)")
  expect ids(saved().items) == [4, 5, 1, 2, 3, 6] and screen.app.selected_id() == 5
  expect screen.press(changes_tab).contains("Carried along\n1 #4 Audit log")
}

test "Page Down and Page Up move an item ten places" {
  var screen = open(backlog_needing(List.filled(25, List<Int>())))
  _ = screen.press(ranking_tab + selecting(1) + space + page_down + page_down + page_up + enter)
  expect saved().position(1) == 10
}

test "Esc puts everything back" {
  var screen = open(shop_with_promises())
  before = screen.press(selecting(5))
  expect screen.press(space + up + up + changes_tab + down) != before
  expect screen.press(escape + plan_tab).contains("5 #5 Export 1 3 0.5 P3\n")
  expect screen.app.board.backlog == shop_with_promises() and saved() == shop_with_promises()
}

test "a new day cancels a preview, whichever tab is open, and the item can be picked up again" {
  var screen = open(shop_with_promises())
  _ = screen.press(
    selecting(5)
      + space
      + home
      + each(plan_tab, ranking_tab, promises_tab, changes_tab, finished_tab)
  )
  expect screen.app.prepare_for_key(monday) and screen.app.mode is :moving(_, _)

  today = day(each(-1, 1, 14))
  expect not screen.app.prepare_for_key(today) and screen.app.prepare_for_key(today)
  expect screen.press("").contains("A new day began. Pick #5 up again.")
  expect screen.app.board.value == Board.new(shop_with_promises(), today)
  expect saved() == shop_with_promises() and screen.app.undo.is_empty()
  expect screen.press(plan_tab + selecting(5) + space + home + enter).contains("Lifted #5")
}

test "s finds the lift that gains a period, or says that there's none" {
  var screen = open(shop_with_promises())
  expect screen.press(selecting(1) + "s").contains("No higher rank would deliver #1 sooner.")
    and screen.app.mode is :browsing
  expect screen.press(selecting(5) + "s").contains("Promises broken (1): #3 Search (P2→P3)")
  expect screen.press("ss").contains("No higher rank would deliver #5 sooner.")
  _ = screen.press(enter)
  expect ids(saved().items) == [1, 4, 5, 2, 3, 6]
}

test "s previews a step that gains a period, and giving up after it leaves that preview" {
  var screen = open(tight(3, [(0, 7), (2, 4), (4, 1), (3, 1), (2, 0)], last_needs: [2, 3]))
  preview = "4 #5 Item 5 2 · · P3→P2\n5 #4 Item 4 3 1 · P2→P3"
  expect screen.press(ranking_tab + selecting(5) + "s").contains(preview)
  text = screen.press("s")
  expect text.contains("No higher rank would deliver #5 sooner.") and text.contains(preview)
}

test "s pushes out no more than the lowest gain does" {
  estimates = [(2, 2), (2, 5), (4, 2), (2, 3), (2, 6), (0, 7), (1, 4)]
  var screen = open(tight(4, estimates, last_needs: [5, 6]))
  text = screen.press(selecting(7) + "s")
  expect text.contains("#7 Item 7 1 4 · P4→P3")
    and text.contains("Pushed out (1): #4 Item 4 (P3→P4)")
}

test "pressing s three times on the example gives the screen in README.md" {
  var screen = open_example()
  screen.session.resize((80, 40))  // This needs no scrollbar.
  expect screen.press(finding("bulk") + "sss").contains("""
    P1 4 Jan – 17 Jan 2027 2/5 17/18 8.5/9 now
    1 #7 Roles and permissions 1 6 3 P3→P1
    2 #8 Audit log · 4 2 P4→P1
    3 #9 Bulk export 1 5 2 P4→P1
    6 #3 Fix rounding on invoices · 2 1.5 P1
    P2 18 Jan – 31 Jan 2027 4/5 15/18 7/8
    4 #1 Faster checkout 2 8 3 P1→P2 SLIPPED
    """)
}

test "a finished item leaves the ranking, but its days stay taken until it's dated earlier" {
  var screen = open(shop())
  expect screen.press(selecting(1) + "x")
    .contains("3/4 10/10 4/5 now\n1 #2 Gift cards 1 5 2 P1\nP2")
  expect screen.press(finished_tab).contains("✓ #1 Checkout 2 5 2 4 Jan 2027")
  expect screen.press(editing(:finished_on, "2027-01-03")).contains("Sooner (2): #4 Audit")
  expect screen.press("x").contains("Reopened #1") and saved() == shop()
}

test "an item that was finished after its promised day is marked, and isn't listed as slipped" {
  var screen = open_example(today: 20)
  text = screen.press(ranking_tab + selecting(1) + "x" + finished_tab)
  expect text.contains("#1 Faster checkout 2 8 3 20 Jan 2027 LATE")
  expect text.contains("Promised to Northwind by 17 Jan 2027, but finished 3 days late.")
  expect outline(screen.app, promises_tab) == ["Slipped", "#4", "#5"]

  expect screen.press(editing(:finished_on, "2027-01-18")).contains("but finished 1 day late.")
  on_time = screen.press(editing(:finished_on, each("2027-01-17", "2027-01-05")))
  expect on_time.contains("Promised to Northwind by 17 Jan 2027.") and not on_time.contains("LATE")
}

test "a finished item's promise may have no customer, and without a promise it's never late" {
  var screen = open(shop_with_promises())
  screen.app.set_today(day(29))
  text = screen.press(ranking_tab + selecting(1) + "x" + finished_tab)
  expect not text.contains("LATE") and not text.contains("Promised")
  expect screen.press(ranking_tab + selecting(3) + "x" + finished_tab)
    .contains("Promised by 31 Jan 2027, but finished 2 days late.")
}

test "a prerequisite can't be dated as finished in a period that hasn't begun" {
  var screen = open(shop())
  _ = screen.press(selecting(4) + "x")
  text = screen.press(finished_tab + editing(:finished_on, "P3"))
  expect saved().items[3].finished_on == monday and text.contains("can't be after today")
}

test "any day or period that has begun is accepted as when an item was finished, and no other" {
  today = day(each(0, 13, 14))
  (text, first, last) = each(
    ("2026-12-30", day(-5), day(-5)),
    ("2027-01-17", day(13), day(13)),
    ("2027-01-18", day(14), day(14)),
    ("2027-01-19", day(15), day(15)),
    ("P1", day(0), day(13)),
    ("P2", day(14), day(27)),
  )

  var screen = open(shop())
  _ = screen.press(selecting(1) + "x")
  screen.app.set_today(today)
  _ = screen.press(finished_tab + editing(:finished_on, text))
  expect (screen.app.mode is :browsing) == (first <= today)
  expect saved().items[0].finished_on == if first <= today { min(last, today) } else { monday }
}

test "a finished prerequisite isn't carried, and holds nothing up" {
  var screen = open(shop())
  _ = screen.press(selecting(4) + "x" + ranking_tab)
  text = screen.press(selecting(5) + space + home)
  expect text.contains("1 #5 Export 1 3 0.5 P1\n2 #1 Checkout") and not text.contains("Carried")
}

test "an item isn't finished before its prerequisite" {
  var screen = open(shop())
  refusal = "#5 can't be finished while #4, which it needs, isn't."
  expect screen.press(ranking_tab + selecting(5) + "x").contains(refusal) and saved() == shop()
  expect screen.press(selecting(4) + "x" + selecting(5) + "x" + finished_tab + selecting(4) + "x")
    .contains(refusal)
}

test "an item is deleted unless another needs it, and its number isn't used again" {
  var screen = open(shop())
  expect screen.press(ranking_tab + selecting(4) + "d")
    .contains("#4 can't be deleted while #5 needs it.")
  expect screen.press(selecting(6) + "d").contains("Deleted #6 Rewrite")
  screen = reopen()
  _ = screen.press(adding("Smaller rewrite"))
  expect ids(saved().items) == [1, 2, 3, 4, 5, 7]
}

test "deleting an item says that its promise is dropped, however long its title" {
  var screen = open_example()
  _ = screen.press(selecting(4) + enter + typing(:title, " and more".repeat(each(0, 20))) + enter)
  (before, dropped) = (saved(), "Its promise to Fabrikam by 31 Jan 2027 is dropped.")
  text = screen.press("d")
  expect text.contains(dropped) and saved().position(4) is none
  expect text.contains("Sooner (2): #6 Order history (P3→P2), #8 Audit log (P4→P3)")
  expect not screen.press("u").contains("dropped") and saved() == before
  expect screen.press("r").contains(dropped)

  unpromised = screen.press("u" + selecting(6) + "d")
  expect unpromised.contains("Deleted #6") and not unpromised.contains("Its promise")
}

test "a promise isn't called dropped if its item was finished, or couldn't be deleted" {
  var screen = open(shop_with_promises())
  text = screen.press(selecting(2) + "x" + finished_tab + "d")
  expect text.contains("Deleted #2") and not text.contains("dropped")

  Fs.free_bytes = 0
  expect not screen.press(plan_tab + selecting(3) + "d").contains("dropped")
  Fs.free_bytes = 1 << 20
  expect screen.press("d").contains("Its promise by 31 Jan 2027 is dropped.")
}

test "undoing an addition doesn't free its number" {
  var screen = open(shop())
  _ = screen.press(adding("First") + each("u", "duu", "uru"))
  screen = reopen()
  _ = screen.press(adding("Second"))
  expect ids(saved().items) == [1, 2, 3, 4, 5, 6, 8]
}

test "changes are undone and redone in order, in the file too" {
  var screen = open(shop())
  _ = screen.press(selecting(5) + space + home + enter + "d")
  expect screen.press("uu").contains("Undone: Lifted #5") and saved() == shop()
  expect screen.press("u").contains("nothing to undo")
  expect screen.press("r").contains("Lifted #5") and ids(saved().items) == [4, 5, 1, 2, 3, 6]
  expect screen.press(adding_period + "r").contains("nothing to redo")
}

test "the Changes tab opens at the bad news, and the moved item is selected again afterward" {
  var screen = open(shop_with_promises())
  expect screen.press(selecting(5) + space + home + changes_tab)
    .contains("These promises slipped with the latest")
  expect screen.press(down + plan_tab).contains("#5 Export · needs #4")
}

test "a row shows the days left, and the edit form and the Finished tab the whole estimate" {
  var backlog = shop_with_promises()
  record(edit backlog, 2, monday, samples.effort(1, 1.5, 0))
  var screen = open(backlog)
  text = screen.press(selecting(2))
  expect text.contains("2 #2 Gift cards · 3.5 2 P1 promised") and text.contains("""
    #2 Gift cards
    In P1, ready by 15 Jan 2027.
    Promised to Acme by 17 Jan 2027.
    Worked so far: 1 design, 1.5 build, 0 test.
    """)
  expect screen.press(enter).contains("Build days 5")

  finished = screen.press(escape + "x" + finished_tab)
  expect finished.contains("✓ #2 Gift cards 1 5 2")
  expect finished.contains(
    "Its days left count against the period it was finished in. Press x to reopen it."
  )
}

test "days worked in a period that has ended aren't taken from the next, even by finishing" {
  var screen = open_example(today: 15)
  _ = screen.press(selecting(1) + "x" + selecting(3) + "x")
  screen = reopen(day(14))
  expect screen.planned_in(2) == [2, 4]
  expect screen.press(selecting(10)).contains("No period that it's allowed in has room.")

  text = screen.press(home + recording(2, "2", "6", "2", on: "P1"))
  expect text.contains("#2 Saved payment cards · 1 2 P2") and text.contains("4/5 16/18 8/8 now")
  expect text.contains("Worked so far: 2 design, 6 build, 2 test.")
  expect text.contains("Recorded #2's days for 17 Jan 2027")
  expect screen.planned_in(2) == [2, 4, 6] and screen.ids_at(screen.app.impact.sooner) == [6, 7, 10]
  expect screen.press("x").contains("4/5 16/18 8/8 now")
  expect screen.press(finished_tab).contains("#2 Saved payment cards 2 7 4")
}

test "a day's record is replaced, refused, saved and removed" {
  var screen = open_example()
  expect screen.press(recording(1, "2", "5", "0")).contains("4/5 17/18 8.5/9 now")
  expect screen.press("").contains("#1 Faster checkout · 3 3 P1")
  expect screen.press(recording(1, "2", "3", "0")).contains("#1 Faster checkout · 5 3 P1")

  (before, too_many) = (saved(), "#1 can't have more build days worked than estimated.")
  for (keys, refusal) in [
    (recording(1, "0", "5.5", "0", on: "2027-01-05"), too_many),
    (recording(1, "0", "1", "0", on: "2027-01-07"), "The day it was worked can't be after today."),
    (recording(1, "0", "1", "0", on: "P2"), "The day it was worked can't be after today."),
    (recording(1, "0", "1", "0", on: ""), "A record needs a day."),
    (editing(:building, "2"), too_many),
  ] {
    expect screen.press(keys).contains(refusal) and saved() == before
    _ = screen.press(escape)
  }

  screen = reopen(day(2))
  expect screen.press("").contains("#1 Faster checkout · 5 3 P1")
  zero = each("0", "")
  text = screen.press(recording(1, zero, zero, zero, on: each("2027-01-06", "p1")))
  expect text.contains("#1 Faster checkout 2 8 3 P1") and not text.contains("Worked so far")
  expect text.contains("Removed #1's days for 6 Jan 2027")
}

test "days worked out of turn push other work out, and can overrun a period" {
  var screen = open_example()
  before = saved()
  text = screen.press(recording(6, "0", "2", "0") + home)
  expect screen.planned_in(1) == [1, 2] and text.contains("4/5 17/18 7/9 now")
  expect text.contains("Pushed out (2): #3 Fix rounding on invoices (P1→P2), #5 Gift cards (P2→P3)")
  expect text.contains("#6 Order history (P3→P2)") and ids(saved().items) == ids(before.items)
  expect screen.press("u").contains("Undone: Recorded #6") and saved() == before

  expect screen.press(recording(11, "0", "20", "0") + home + down).contains("0/5 20/18 0/9 now")
  expect screen.planned_in(1) == [] and screen.style_of("20/18") == rows.alarm
  expect screen.ids_at(screen.app.impact.slipped) == [1, 4, 5]
}

test "an item is too large only while its days left are" {
  var screen = open_example()
  _ = screen.press(adding_period)
  before = outline(screen.app, plan_tab).filter(line => line.starts_with("P"))
  expect not screen.press(recording(11, "7", "42", "11", on: "2027-01-01")).contains("too large")
  expect screen.planned_in(5) == [11]
  expect outline(screen.app, plan_tab).filter(line => line.starts_with("P"))
    == before[..4] + [Text("P5 1 Mar – 14 Mar 2027 5/5 18/18 9/9")]
  expect screen.press(selecting(12)).contains("#12 Push notifications 1 4 2 no room")
}

test "reopening an item keeps its records" {
  var screen = open_example()
  _ = screen.press(recording(6, "0", "2", "0"))
  before = saved()
  expect screen.press("x" + finished_tab + "w").contains("Select an unfinished item")
  expect screen.press("x").contains("Reopened #6") and saved() == before
}

const stays_charged = "Its spent days stay charged."

test "a deleted item's recorded days stay charged, through undo, redo and a restart" {
  var screen = open_example()
  _ = screen.press(selecting(5) + editing(:promised_by, "P2"))
  expect screen.press(recording(4, "3", "10", "4")).contains("Promises broken (1): #5")
  (before, cut_line) = (saved(), "P1 4 Jan – 17 Jan 2027 5/5 18/18 7/9 now")

  text = screen.press("d")
  expect outline(screen.app, plan_tab)[0] == cut_line and screen.planned_in(1) == [1]
  expect text.contains("Its promise to Fabrikam by 31 Jan 2027 is dropped.\n{stays_charged}")
  expect screen.app.impact.sooner.is_empty() and screen.app.impact.recovered.is_empty()
  expect screen.press(selecting(5)).contains("In P3, ready by 12 Feb 2027.")
  expect screen.press("").contains("but 12 days late.")

  expect not screen.press("u").contains(stays_charged) and saved() == before
  expect outline(screen.app, plan_tab)[0] == cut_line
  expect screen.press("r").contains(stays_charged)
  screen = reopen(day(2))
  expect screen.press("").contains(cut_line) and screen.planned_in(1) == [1]
  expect report.text(screen.app.board.value).contains("(Design 5/5, Build 18/18, Test 7/9)")
}

test "the days that finishing charged stay after a deletion, unless the item is reopened first" {
  var screen = open_example()
  text = screen.press(selecting(3) + "x" + finished_tab + "d")
  expect screen.press(plan_tab).contains("4/5 17/18 8.5/9 now") and screen.planned_in(1) == [1, 2]
  expect text.contains(stays_charged)

  expect not screen.press("u" + finished_tab + "x" + plan_tab + selecting(3) + "d")
    .contains("spent days")
  expect screen.press(home).contains("4/5 15/18 7/9 now")
}

test "a deleted item's days stay with their dates when the periods move" {
  var screen = open_example()
  text = screen.press(recording(6, "0", "2", "0") + "d" + home)
  expect text.contains("4/5 17/18 7/9 now") and screen.planned_in(1) == [1, 2]
  expect text.contains("31 Jan 2027 3/5 12/18 5.5/8") and screen.planned_in(2) == [3, 4]

  expect screen.press(selecting_period(1) + editing(:first_day, "2027-01-11"))
    .contains("24 Jan 2027 4/5 17/18 8.5/9")
  expect screen.planned_in(1) == [1, 2, 3]
  expect screen.press(editing(:first_day, "2027-01-04")).contains("4/5 17/18 7/9 now")
}

test "d speaks of spent days just if there are some, and a removed record leaves none" {
  (keys, has_days) = each(
    (selecting(3) + estimating("0", "0", "0") + "x" + finished_tab, false),
    (recording(3, "0", "1", "0") + recording(3, "0", "0", "0"), false),
    (recording(3, "0", "1", "0", on: "2026-12-01"), true),
    (recording(3, "0", "2", "1.5") + "x" + finished_tab, true),
  )

  var screen = open_example()
  text = screen.press(keys + "d")
  expect text.contains("Deleted #3") and text.contains(stays_charged) == has_days
  expect saved().deleted_work.size == if has_days { 1 } else { 0 }
}

test "at 80 by 24, spent days hide nothing of a dropped promise, however long its customer's name" {
  customer = "Fabrikam" + " and partners".repeat(each(0, 4, 13, 20, 40))
  var screen = open_example()
  _ = screen.press(recording(4, "0", "1", "0") + editing(:promised_to, customer))
  text = screen.press("d").replace("\n", " ")
  expect text.contains("Its promise to {customer} by 31 Jan 2027 is dropped. {stays_charged}")
  expect text.contains("Deleted #4 Product search") and text.contains("q quit")
}

test "the form lists the latest records, newest first" {
  var screen = open_example(today: 12)
  for on in [5, 9, 3, 8, 4, 7, 6] {
    _ = screen.press(recording(11, "0", "{on}", "0", on: "2027-01-0{on}"))
  }

  text = screen.press("w")
  listed = text.lines().filter_map(line => line.cut_text("Jan 2027 0 design, ").1?.first_bytes(7))
  expect listed == ["9 build", "8 build", "7 build", "6 build", "5 build"]
  expect text.contains("Worked on 2027-01-12") and text.contains("and 2 earlier")
}

const stays_first = "Work under way stays first; b pauses it."

test "neither s nor Space takes an item past work of the other kind" {
  var screen = open_example()
  expect screen.press(beginning([1, 2]) + selecting(9) + "s").contains("Bulk export 1 5 2 P4→P3")
  expect screen.press("s").contains("Bulk export 1 5 2 P4→P2")
  expect screen.ranking() == [1, 2, 3, 7, 8, 9, 4, 5, 6, 10, 11, 12]
  expect screen.press("s").contains("No higher rank would deliver #9 sooner.\n{stays_first}")
  _ = screen.press(escape + space + home)
  expect screen.ranking()[..6] == [1, 2, 7, 8, 9, 3]
  _ = screen.press(escape + selecting(1) + space + end)
  expect screen.app.mode is :moving(_, _) and screen.ranking() == List.filled_by(12, at => at + 1)
}

test "s mentions work under way only for an item that it holds back" {
  var screen = open_example()
  text = screen.press(each("", beginning([1, 2])) + selecting(2) + "s")
  expect text.contains("No higher rank would deliver #2 sooner.") and not text.contains(stays_first)
}

test "beginning or pausing an item moves it to just below the other work under way" {
  var screen = open_example()
  before = saved()
  expect screen.press(beginning([8]))
    .contains("#8 can't be under way unless #7, which it needs, is under way or finished.")
  expect saved() == before

  expect screen.press(beginning([4])).contains("Began #4")
    and screen.ranking()[..5] == [4, 1, 2, 3, 5]
  expect screen.ids_at(screen.app.impact.later) == [2, 3, 5]
  expect screen.press(beginning([7])).contains("Promises broken (1): #1 Faster checkout")
  expect screen.ranking()[..5] == [4, 7, 1, 2, 3] and screen.planned_in(1) == [4, 7, 3]

  paused = screen.press(beginning([4]) + home)
  expect paused.contains("Paused #4") and screen.ranking()[..5] == [7, 4, 1, 2, 3]
  expect screen.app.impact.was.is_empty()
  var restarted = reopen(day(2))
  for text in [paused, restarted.press("")] {
    expect text.count("▸") == 1 and text.contains("1 #7 ▸ Roles and permissions")
  }

  expect screen.press("uuu").contains("Undone: Began #4") and saved() == before
}

test "an item under way needs only items that are finished or under way" {
  var screen = open_example()
  _ = screen.press(beginning([1, 2, 3]))
  before = saved()
  expect screen.press(beginning([1])).contains("#2 can't be under way unless #1,")
  expect screen.press(selecting(3) + editing(:needs, "6"))
    .contains("#3 can't be under way unless #6,")
  expect saved() == before

  _ = screen.press(escape + beginning([2]))
  expect screen.ranking()[..4] == [1, 3, 2, 4]
  _ = screen.press(selecting(1) + editing(:needs, "3"))
  expect screen.ranking()[..4] == [3, 1, 2, 4]
}

test "an item that's reopened, by x or by its form, goes below the work under way" {
  reopening = each("x", editing(:finished_on, ""))
  var screen = open_example()
  _ = screen.press(selecting(1) + "x" + selecting(3) + each("x", "bx") + beginning([2, 6]))
  expect screen.press(finished_tab + "b").contains("Select an unfinished item")
  expect screen.press(selecting(1) + reopening).contains("#2 can't be under way unless #1,")
  _ = screen.press(escape + selecting(3) + reopening)
  expect screen.ranking()[..5] == [2, 6, 3, 4, 5]
  expect ids(saved().items.filter(item => item.under_way)) == [2, 6]
}

test "one form can reopen an item and give it prerequisites of both kinds" {
  var screen = open_example()
  _ = screen.press(selecting(1) + "x" + beginning([3, 6]))
  _ = screen.press(
    finished_tab + enter + typing(:needs, "6 8") + retyping(:finished_on, "") + enter
  )
  expect screen.ranking()[..6] == [3, 6, 7, 8, 1, 2] and saved() == screen.app.board.backlog
}

test "h puts the first half above the item, and what needed the item carries both" {
  var screen = open_example()
  text = screen.press(selecting(8) + "h")
  expect screen.ranking()[6..10] == [7, 13, 8, 9] and saved_item(9).needs == [8]
  expect text.contains("8 #13 Audit log (1) · 2 1 P3") and saved_item(13).needs == [7]
  expect text.contains("9 #8 Audit log (2) · 2 1 P4")
  expect text.contains("#8 Audit log (2) · needs #7, #13\nIn P4")
  expect text.contains("P3 1 Feb – 14 Feb 2027 2/4 13/14 6/7")
  expect text.contains("Split #8 into #13 and #8\nNothing is pushed out.")

  var restarted = reopen(day(2))
  expect restarted.app.board.plan == screen.app.board.plan
  _ = restarted.press(selecting(9) + space + home)
  expect restarted.ranking()[..5] == [7, 13, 8, 9, 1]
}

test "either half can be split again, until the parts fit" {
  var screen = open_example()
  text = screen.press(adding_period.repeat(5) + selecting(11) + "h")
  expect text.contains("#13 Rewrite the mobile app (1) 6 30 10 TOO LARGE")
  expect text.contains("#11 Rewrite the mobile app (2) 6 30 10 TOO LARGE")

  _ = screen.press("h" + selecting(13) + "h")
  expect screen.ranking()[10..] == [15, 13, 14, 11, 12]
  expect [5, 6, 7, 8, 9].map(period => screen.planned_in(period)) == [[15], [13], [14], [11], [12]]
  for (id, ending) in [(15, "(1) (1)"), (13, "(1) (2)"), (14, "(2) (1)"), (11, "(2) (2)")] {
    part = saved_item(Id(id))
    expect part.title == "Rewrite the mobile app {ending}"
      and part.estimate == samples.effort(3, 15, 5)
  }
}

test "both halves have the not-before date, and only the second has the promise" {
  var screen = open_example()
  text = screen.press(selecting(5) + editing(:not_before, "P3") + "h")
  expect text.contains("P3 1 Feb – 14 Feb 2027 3/4 14/14 7/7")
  expect text.contains("#13 Gift cards (1) 1 4 2 P3") and saved_item(13).promise is none
  expect text.contains("#5 Gift cards (2) 1 4 2 P3 promised")
  expect text.contains("not before 1 Feb 2027") and saved_item(13).not_before == day(28)
  expect text.contains("Promised to Northwind by 14 Feb 2027.") and saved_item(13).needs == [2]
}

test "a split reports what it pushes out, and is undone in one step that frees no number" {
  var screen = open_example()
  _ = screen.press(
    selecting(6) + space + up.repeat(3) + enter + selecting(3) + editing(:promised_by, "P1")
  )
  before = saved().items
  text = screen.press(selecting(6) + "h" + home)
  expect text.contains("#13 Order history (1) 0.5 2.5 1 P1") and screen.planned_in(2).has(6)
  expect text.contains("""
    Split #6 into #13 and #6
    Promises broken (1): #3 Fix rounding on invoices (P1→P2)
    Pushed out (1): #3 Fix rounding on invoices (P1→P2)
    """)

  undone = screen.press("u")
  expect undone.contains("#6 Order history 1 5 2") and saved().items == before
  expect undone.contains("Promises mended (1): #3")
  expect screen.press(selecting(6) + "h").contains("Split #6 into #14 and #6")
}

test "the first half is rounded down to a hundredth" {
  var screen = open_example()
  _ = screen.press(selecting(3) + estimating("0.01", "0.05", "1.25") + "h")
  expect saved_item(13).estimate == samples.effort(0, 0.02, 0.62)
  expect saved_item(3).estimate == samples.effort(0.01, 0.03, 0.63)
}

test "an item that's too small isn't split, and uses no number" {
  var screen = open_example()
  _ = screen.press(selecting(3) + estimating("0.01", "0.01", "0"))
  before = copy Fs.files["backlog.json"]
  expect screen.press("h").contains("#3 is too small to split.")
  expect Fs.files["backlog.json"] == before and screen.press(adding("Next")).contains("Added #13")
}

test "h splits only an unfinished item, and not during a move" {
  var screen = open_example()
  _ = screen.press(selecting(1) + "x")
  before = saved()
  for keys in [finished_tab, plan_tab + home, promises_tab + home] {
    expect screen.press(keys + "h").contains("Select an unfinished item to split.")
  }

  preview = screen.press(plan_tab + selecting(2) + space)
  expect screen.press("h") == preview and saved() == before
  text = screen.press(escape + "h")
  expect saved_item(13).needs == [1] and screen.planned_in(1) == [13, 2, 3]
  expect text.contains("P1 4 Jan – 17 Jan 2027 4/5 17/18 8.5/9")
}

test "both halves of work under way are under way, and its days worked stay where they were" {
  var screen = open_example()
  screen.session.resize((80, 40))  // This needs no scrollbar.
  text = screen.press(beginning([1, 2]) + recording(1, "2", "5", "0") + "h")
  expect text.contains("""
    P1 4 Jan – 17 Jan 2027 4/5 17/18 8.5/9 now
    1 #13 ▸ Faster checkout (1) · 1.5 1.5 P1
    2 #1 ▸ Faster checkout (2) · 1.5 1.5 P1 promised
    3 #2 ▸ Saved payment cards 2 7 4 P1
    """)
  expect text.contains("Worked so far: 2 design, 5 build, 0 test.")
  expect saved() == screen.app.board.backlog and saved_item(13).records.is_empty()
}

test "a promise is met only once both halves are" {
  var screen = open_example()
  _ = screen.press(
    adding_period.repeat(2)
      + selecting(11)
      + estimating("6", "30", "10")
      + editing(:promised_by, "P6")
  )
  expect screen.press("h").contains("Promises mended (1): #11 Rewrite the mobile app (2) (out→P6)")
  expect screen.press("x").contains("#11 can't be finished while #13, which it needs, isn't.")
  expect screen.press(selecting(13) + estimating("6", "30", "10"))
    .contains("Promises broken (1): #11")
}

test "the item that's split stays selected, whichever tab is open" {
  (keys, shown) = each(
    (plan_tab, Tab.plan),
    (ranking_tab, Tab.ranking),
    (promises_tab, Tab.promises),
    (changes_tab, Tab.plan),
  )
  var screen = open_example()
  _ = screen.press(beginning([4]) + keys + selecting(5) + "h")
  expect screen.app.selected_id() == 5 and screen.app.tab == shown
  expect screen.press("h").contains("Split #5 into #14 and #5")
}

// Single keys, and a few whole edits, since random keys would rarely fill in a form. They're typed
// into whatever happens to be open, so they can't ask for a field by its name.
table Keys     | text: Str {
  up           | "\x1b[A"
  down         | "\x1b[B"
  home         | "\x1b[H"
  end          | "\x1b[F"
  enter        | "\r"
  escape       | "\x1b"
  pick_up      | " "
  sooner       | "s"
  begin        | "b"
  split        | "h"
  finish       | "x"
  delete       | "d"
  undo         | "u"
  redo         | "r"
  plan_tab     | "1"
  ranking_tab  | "2"
  promises_tab | "3"
  changes_tab  | "4"
  finished_tab | "5"
  find         | "/\x15e\r"
  add_item     | "aNew\t1\t2\t1\t2, 5\t\tP2\r"
  work_today   | "w\t\t2\r"
  work_in_p1   | "w\x15P1\t1\t1\r"
  add_period   | "n\r"
  need_export  | "\r\t\t\t\t\x155\r"
}

type Step = press(Keys) | wait_a_week | resize(u8, u8)

test "whatever is pressed, the screen agrees with the file" (steps: List<Step>) {
  var screen = open(shop_with_promises()), today = 0
  for step in steps.first_items(30) {
    match step {
      :press(keys) => _ = screen.press(keys.text)
      :wait_a_week => {
        today += 7
        screen.app.set_today(day(today))
      }
      :resize(columns, lines) => screen.session.resize((columns % 100, lines % 40))
    }

    // Reading the file checks its ranking, and the order in which items were finished.
    board = screen.app.board.value
    expect saved()
      == if screen.app.mode is :moving(move, _) { move.base.backlog } else { board.backlog }

    if screen.app.tab.lists_all {
      listed = screen.app.rows.filter_map(row => screen.app.item_in(row)?.id)
      unfinished = board.backlog.items.filter(item => item.finished_on is none)
      expect listed.sorted() == unfinished.map(item => item.id).sorted()
    }
  }
}

fn numbered(heading: Str, board: Board, ranks: [Size]) -> List<Text> {
  numbers = ranks.map(rank => "#{board.plan.placements[rank].item.id}")
  if ranks.is_empty() { [] } else { [Text(heading)] + numbers }
}

fn ranks_where(board: Board, test: fn(plan.Placement) -> Bool) -> List<Size> {
  var ranks = List<Size>()
  for rank, each in board.plan.placements {
    if test(each) { ranks.push(rank) }
  }

  ranks
}

// This adds up the items' days itself, and counts days instead of using the calendar's dates.
fn expected_cut_line(board: Board, at: Size) -> Text {
  (first, last) = (day(14 * at), day(14 * at + 13))
  work = board.plan.placements.filter(each => each.slot == :period(at)).map(each => each.item)
    + board.backlog.items.filter(item => item.finished_on is some(on) and first <= on <= last)
  records = (
    board.backlog.items.flat_map(item => item.records) + board.backlog.deleted_work
  ).filter(each => first <= each.day <= last)
  usage = Specialty.all.map(specialty => {
    days = board.period(at).days.days(specialty)
    taken =
      work.sum(item => model_left(item, specialty)) + records.sum(each => each.days.days(specialty))
    "{format_days(taken)}/{format_days(days)}"
  })

  dates = "{words.date(first).cut_last(' ').0} – {words.date(last)}"
  "P{at + 1} {dates} {usage.join(" ")}{if first <= board.today { " now" } else { "" }}"
}

fn expected_plan(board: Board) -> List<Text> {
  var lines = List<Text>()
  for at in 0..board.backlog.calendar.periods.size {
    if day(14 * at + 13) < board.today { continue }
    lines.push(expected_cut_line(board, at))
    for each in board.plan.placements {
      if each.slot == :period(at) { lines.push("#{each.item.id}") }
    }
  }

  lines
    + numbered("Not in any period", board, ranks_where(board, each => each.slot is not :period(_)))
}

fn expected_promises(board: Board) -> List<Text> {
  slipped = promises.slipped(board)
  promised = ranks_where(board, each => each.item.promise is not none)
  numbered("Slipped", board, slipped)
    + numbered("On track", board, promised.filter(rank => not slipped.has(rank)))
}

fn expected_changes(before: Board, after: Board, carried: [Size]) -> List<Text> {
  change = impact.compare(before, after, "", [])
  numbered("Promises broken", after, change.slipped)
    + numbered("Pushed out", after, change.later)
    + numbered("Carried along", after, carried)
    + numbered("Sooner", after, change.sooner)
    + numbered("Promises mended", after, change.recovered)
}

// A key that's pressed after going down so many lines, or a wait of so many days.
type Action = press(u8, Keys) | wait(u8)

// The proofs end at the Board and the Impact. This covers the rest of the way to the screen.
test "whatever is pressed, the tabs draw the plan and what the latest change did to it" (
  actions: List<Action>,
) {
  var screen = open(shop_with_promises()), today = 0
  var current = Board.new(saved(), monday), previous = Board.new(saved(), monday)
  for action in actions.first_items(12) {
    if action is :press(lines, keys) {
      _ = screen.press(down.repeat(lines % 8) + keys.text)
      if screen.app.mode is :editing(_) { _ = screen.press(escape) }
    } else if action is :wait(days) {
      today += days % 15
      screen.app.set_today(day(today))
    }

    latest = Board.new(saved(), day(today))
    if latest != current { previous = replace(edit current, latest) }
    (before, after) = if screen.app.mode is :moving(move, _) {
      (draft, carried) = move.outcome()
      shown = screen.app.impact.carried.map(rank => screen.app.board.plan.placements[rank].item)
      expect shown == carried.filter(item => item.finished_on is none)
      (current, Board.new(draft, day(today)))
    } else {
      (previous, current)
    }

    expect outline(screen.app, plan_tab) == expected_plan(after)
    expect outline(screen.app, promises_tab) == expected_promises(after)
    expect outline(screen.app, changes_tab)
      == expected_changes(before, after, screen.app.impact.carried)
  }
}
