// Deleting an item with `d`, and what becomes of its promise and its spent days.
import system { FakeDisk }
import ../report
import ../samples { day, ids, shop, shop_with_promises }
import ./harness { open, open_example, outline, reopen, saved }
import ./keys {
  adding, editing, enter, estimating, finished_tab, home, plan_tab, ranking_tab, recording,
  selecting, selecting_period, typing, typing_days,
}

with Fs, Disk, FileInfo = FakeDisk.new()

const stays_charged = "Its spent days stay charged."

test "an item is deleted unless another needs it, and its number isn't used again" {
  var screen = open(shop())
  expect screen.press(ranking_tab + selecting(4) + "d")
    .contains("#4 can't be deleted while #5 needs it.")
  expect screen.press(selecting(6) + "d").contains("Deleted #6 Rewrite")
  screen = reopen()
  _ = screen.press(adding("Smaller rewrite"))
  expect ids(saved().items) == [1, 2, 3, 4, 5, 7]
}

test "deleting an item says that its promise is dropped, however long its title" {
  var screen = open_example()
  _ = screen.press(selecting(4) + enter + typing(:title, " and more".repeat(each(0, 20))) + enter)
  (before, dropped) = (saved(), "Its promise to Fabrikam by 31 Jan 2027 is dropped.")
  text = screen.press("d")
  expect text.contains(dropped) and saved().position(4) is none
  expect text.contains("Sooner (2): #6 Order history (P3→P2), #8 Audit log (P4→P3)")
  expect not screen.press("u").contains("dropped") and saved() == before
  expect screen.press("r").contains(dropped)

  unpromised = screen.press("u" + selecting(6) + "d")
  expect unpromised.contains("Deleted #6") and not unpromised.contains("Its promise")
}

test "a promise isn't called dropped if its item was finished, or couldn't be deleted" {
  var screen = open(shop_with_promises())
  text = screen.press(selecting(2) + "x" + finished_tab + "d")
  expect text.contains("Deleted #2") and not text.contains("dropped")

  Fs.free_bytes = 0
  expect not screen.press(plan_tab + selecting(3) + "d").contains("dropped")
  Fs.free_bytes = 1 << 20
  expect screen.press("d").contains("Its promise by 31 Jan 2027 is dropped.")
}

test "undoing an addition says nothing of its promise, though deleting the item does" {
  var screen = open_example()
  _ = screen.press("a" + typing(:title, "Rush") + typing_days("0", "1", "0"))
  _ = screen.press(typing(:promised_by, "P1") + typing(:promised_to, "Acme") + enter)
  undone = screen.press("u")
  expect undone.contains("Undone: Added #13") and not undone.contains("Its promise")
  expect screen.press("r" + selecting(13) + "d")
    .contains("Its promise to Acme by 17 Jan 2027 is dropped.")
}

test "a deleted item's recorded days stay charged, through undo, redo and a restart" {
  var screen = open_example()
  _ = screen.press(selecting(5) + editing(:promised_by, "P2"))
  expect screen.press(recording(4, "3", "10", "4")).contains("Promises broken (1): #5")
  (before, cut_line) = (saved(), "P1 4 Jan – 17 Jan 2027 5/5 18/18 7/9 now")

  text = screen.press("d")
  expect outline(screen.app, plan_tab)[0] == cut_line and screen.planned_in(1) == [1]
  expect text.contains("Its promise to Fabrikam by 31 Jan 2027 is dropped.\n{stays_charged}")
  expect screen.app.impact.sooner.is_empty() and screen.app.impact.mended.is_empty()
  expect screen.press(selecting(5)).contains("In P3, ready by 12 Feb 2027.")
  expect screen.press("").contains("but 12 days late.")

  expect not screen.press("u").contains(stays_charged) and saved() == before
  expect outline(screen.app, plan_tab)[0] == cut_line
  expect screen.press("r").contains(stays_charged)
  screen = reopen(day(2))
  expect screen.press("").contains(cut_line) and screen.planned_in(1) == [1]
  expect report.text(screen.app.board.value).contains("(Design 5/5, Build 18/18, Test 7/9)")
}

test "the days that finishing charged stay after a deletion, unless the item is reopened first" {
  var screen = open_example()
  text = screen.press(selecting(3) + "x" + finished_tab + "d")
  expect screen.press(plan_tab).contains("4/5 17/18 8.5/9 now") and screen.planned_in(1) == [1, 2]
  expect text.contains(stays_charged)

  expect not screen.press("u" + finished_tab + "x" + plan_tab + selecting(3) + "d")
    .contains("spent days")
  expect screen.press(home).contains("4/5 15/18 7/9 now")
}

test "a deleted item's days stay with their dates when the periods move" {
  var screen = open_example()
  text = screen.press(recording(6, "0", "2", "0") + "d" + home)
  expect text.contains("4/5 17/18 7/9 now") and screen.planned_in(1) == [1, 2]
  expect text.contains("31 Jan 2027 3/5 12/18 5.5/8") and screen.planned_in(2) == [3, 4]

  expect screen.press(selecting_period(1) + editing(:first_day, "2027-01-11"))
    .contains("24 Jan 2027 4/5 17/18 8.5/9")
  expect screen.planned_in(1) == [1, 2, 3]
  expect screen.press(editing(:first_day, "2027-01-04")).contains("4/5 17/18 7/9 now")
}

test "d speaks of spent days just if there are some, and a removed record leaves none" {
  (keys, has_days) = each(
    (selecting(3) + estimating("0", "0", "0") + "x" + finished_tab, false),
    (recording(3, "0", "1", "0") + recording(3, "0", "0", "0"), false),
    (recording(3, "0", "1", "0", on: "2026-12-01"), true),
    (recording(3, "0", "2", "1.5") + "x" + finished_tab, true),
  )

  var screen = open_example()
  text = screen.press(keys + "d")
  expect text.contains("Deleted #3") and text.contains(stays_charged) == has_days
  expect saved().spent_on_deleted.size == if has_days { 1 } else { 0 }
}

test "at 80 by 24, spent days hide nothing of a dropped promise, however long its customer's name" {
  customer = "Fabrikam" + " and partners".repeat(each(0, 4, 13, 20, 40))
  var screen = open_example()
  _ = screen.press(recording(4, "0", "1", "0") + editing(:promised_to, customer))
  text = screen.press("d").replace("\n", " ")
  expect text.contains("Its promise to {customer} by 31 Jan 2027 is dropped. {stays_charged}")
  expect text.contains("Deleted #4 Product search") and text.contains("q quit")
}
