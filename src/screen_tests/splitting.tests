// Splitting an item with `h`.
import system { FakeDisk }
import ../app { Tab }
import ../item { Id }
import ../samples { day }
import ./harness { open_example, reopen, saved, saved_item }
import ./keys {
  adding, adding_period, beginning, changes_tab, editing, enter, escape, estimating, finished_tab,
  home, plan_tab, promises_tab, ranking_tab, recording, selecting, space, up,
}

with Fs, Disk, FileInfo = FakeDisk.new()

test "h puts the first half above the item, and what needed the item carries both" {
  var screen = open_example()
  text = screen.press(selecting(8) + "h")
  expect screen.ranking()[6..10] == [7, 13, 8, 9] and saved_item(9).needs == [8]
  expect text.contains("8 #13 Audit log (1) · 2 1 P3") and saved_item(13).needs == [7]
  expect text.contains("9 #8 Audit log (2) · 2 1 P4")
  expect text.contains("#8 Audit log (2) · needs #7, #13\nIn P4")
  expect text.contains("P3 1 Feb – 14 Feb 2027 2/4 13/14 6/7")
  expect text.contains("Split #8 into #13 and #8\nNothing is pushed out.")

  var restarted = reopen(day(2))
  expect restarted.app.board.plan == screen.app.board.plan
  _ = restarted.press(selecting(9) + space + home)
  expect restarted.ranking()[..5] == [7, 13, 8, 9, 1]
}

test "either half can be split again, until the parts fit" {
  var screen = open_example()
  text = screen.press(adding_period.repeat(5) + selecting(11) + "h")
  expect text.contains("#13 Rewrite the mobile app (1) 6 30 10 TOO LARGE")
  expect text.contains("#11 Rewrite the mobile app (2) 6 30 10 TOO LARGE")

  _ = screen.press("h" + selecting(13) + "h")
  expect screen.ranking()[10..] == [15, 13, 14, 11, 12]
  expect [5, 6, 7, 8, 9].map(period => screen.planned_in(period)) == [[15], [13], [14], [11], [12]]
  for (id, ending) in [(15, "(1) (1)"), (13, "(1) (2)"), (14, "(2) (1)"), (11, "(2) (2)")] {
    part = saved_item(Id(id))
    expect part.title == "Rewrite the mobile app {ending}"
      and part.estimate == samples.effort(3, 15, 5)
  }
}

test "both halves have the not-before date, and only the second has the promise" {
  var screen = open_example()
  text = screen.press(selecting(5) + editing(:not_before, "P3") + "h")
  expect text.contains("P3 1 Feb – 14 Feb 2027 3/4 14/14 7/7")
  expect text.contains("#13 Gift cards (1) 1 4 2 P3") and saved_item(13).promise is none
  expect text.contains("#5 Gift cards (2) 1 4 2 P3 promised")
  expect text.contains("not before 1 Feb 2027") and saved_item(13).not_before == day(28)
  expect text.contains("Promised to Northwind by 14 Feb 2027.") and saved_item(13).needs == [2]
}

test "a split reports what it pushes out, and is undone in one step that frees no number" {
  var screen = open_example()
  _ = screen.press(
    selecting(6) + space + up.repeat(3) + enter + selecting(3) + editing(:promised_by, "P1")
  )
  before = saved().items
  text = screen.press(selecting(6) + "h" + home)
  expect text.contains("#13 Order history (1) 0.5 2.5 1 P1") and screen.planned_in(2).has(6)
  expect text.contains("""
    Split #6 into #13 and #6
    Promises broken (1): #3 Fix rounding on invoices (P1→P2)
    Pushed out (1): #3 Fix rounding on invoices (P1→P2)
    """)

  undone = screen.press("u")
  expect undone.contains("#6 Order history 1 5 2") and saved().items == before
  expect undone.contains("Promises mended (1): #3")
  expect screen.press(selecting(6) + "h").contains("Split #6 into #14 and #6")
}

test "the first half is rounded down to a hundredth" {
  var screen = open_example()
  _ = screen.press(selecting(3) + estimating("0.01", "0.05", "1.25") + "h")
  expect saved_item(13).estimate == samples.effort(0, 0.02, 0.62)
  expect saved_item(3).estimate == samples.effort(0.01, 0.03, 0.63)
}

test "an item that's too small isn't split, and uses no number" {
  var screen = open_example()
  _ = screen.press(selecting(3) + estimating("0.01", "0.01", "0"))
  before = copy Fs.files["backlog.json"]
  expect screen.press("h").contains("#3 is too small to split.")
  expect Fs.files["backlog.json"] == before and screen.press(adding("Next")).contains("Added #13")
}

test "h splits only an unfinished item, and not during a move" {
  var screen = open_example()
  _ = screen.press(selecting(1) + "x")
  before = saved()
  for keys in [finished_tab, plan_tab + home, promises_tab + home] {
    expect screen.press(keys + "h").contains("Select an unfinished item to split.")
  }

  preview = screen.press(plan_tab + selecting(2) + space)
  expect screen.press("h") == preview and saved() == before
  text = screen.press(escape + "h")
  expect saved_item(13).needs == [1] and screen.planned_in(1) == [13, 2, 3]
  expect text.contains("P1 4 Jan – 17 Jan 2027 4/5 17/18 8.5/9")
}

test "both halves of work under way are under way, and its days worked stay where they were" {
  var screen = open_example()
  screen.session.resize((80, 40))  // This needs no scrollbar.
  text = screen.press(beginning([1, 2]) + recording(1, "2", "5", "0") + "h")
  expect text.contains("""
    P1 4 Jan – 17 Jan 2027 4/5 17/18 8.5/9 now
    1 #13 ▸ Faster checkout (1) · 1.5 1.5 P1
    2 #1 ▸ Faster checkout (2) · 1.5 1.5 P1 promised
    3 #2 ▸ Saved payment cards 2 7 4 P1
    """)
  expect text.contains("Worked so far: 2 design, 5 build, 0 test.")
  expect saved() == screen.app.board.backlog and saved_item(13).records.is_empty()
}

test "a promise is met only once both halves are" {
  var screen = open_example()
  _ = screen.press(
    adding_period.repeat(2)
      + selecting(11)
      + estimating("6", "30", "10")
      + editing(:promised_by, "P6")
  )
  expect screen.press("h").contains("Promises mended (1): #11 Rewrite the mobile app (2) (out→P6)")
  expect screen.press("x").contains("#11 can't be finished while #13, which it needs, isn't.")
  expect screen.press(selecting(13) + estimating("6", "30", "10"))
    .contains("Promises broken (1): #11")
}

test "the item that's split stays selected, whichever tab is open" {
  (keys, shown) = each(
    (plan_tab, Tab.plan),
    (ranking_tab, Tab.ranking),
    (promises_tab, Tab.promises),
    (changes_tab, Tab.plan),
  )
  var screen = open_example()
  _ = screen.press(beginning([4]) + keys + selecting(5) + "h")
  expect screen.app.selected_id() == 5 and screen.app.tab == shown
  expect screen.press("h").contains("Split #5 into #14 and #5")
}
