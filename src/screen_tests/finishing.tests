// Finishing an item with `x`, reopening it, and the Finished tab.
import system { FakeDisk }
import ../samples { day, monday, shop, shop_with_promises }
import ./harness { open, open_example, outline, saved }
import ./keys { editing, finished_tab, plan_tab, promises_tab, ranking_tab, selecting }

with Fs, Disk, FileInfo = FakeDisk.new()

test "a finished item leaves the ranking, but its days stay taken until it's dated earlier" {
  var screen = open(shop())
  expect screen.press(selecting(1) + "x")
    .contains("3/4 10/10 4/5 now\n1 #2 Gift cards 1 5 2 P1\nP2")
  expect screen.press(finished_tab).contains("✓ #1 Checkout 2 5 2 4 Jan 2027")
  expect screen.press(editing(:finished_on, "2027-01-03")).contains("Sooner (2): #4 Audit")
  expect screen.press("x").contains("Reopened #1") and saved() == shop()
}

test "the Finished tab starts empty, and lists the most recently finished first" {
  var screen = open_example()
  expect screen.press(finished_tab).contains("There's nothing in this list.")
  _ = screen.press(plan_tab + selecting(1) + "x" + selecting(3) + "x" + selecting(6) + "x")
  _ = screen.press(finished_tab + selecting(6) + editing(:finished_on, "2027-01-04"))
  expect outline(screen.app, finished_tab) == ["#3", "#1", "#6"]
}

test "an item isn't finished before its prerequisite" {
  var screen = open(shop())
  refusal = "#5 can't be finished while #4, which it needs, isn't."
  expect screen.press(ranking_tab + selecting(5) + "x").contains(refusal) and saved() == shop()
  expect screen.press(selecting(4) + "x" + selecting(5) + "x" + finished_tab + selecting(4) + "x")
    .contains(refusal)
}

test "an item that was finished after its promised day is marked, and isn't listed as slipped" {
  var screen = open_example(today: 20)
  text = screen.press(ranking_tab + selecting(1) + "x" + finished_tab)
  expect text.contains("#1 Faster checkout 2 8 3 20 Jan 2027 LATE")
  expect text.contains("Promised to Northwind by 17 Jan 2027, but finished 3 days late.")
  expect outline(screen.app, promises_tab) == ["Slipped", "#4", "#5"]

  expect screen.press(editing(:finished_on, "2027-01-18")).contains("but finished 1 day late.")
  on_time = screen.press(editing(:finished_on, each("2027-01-17", "2027-01-05")))
  expect on_time.contains("Promised to Northwind by 17 Jan 2027.") and not on_time.contains("LATE")
}

test "a finished item's promise may have no customer, and without a promise it's never late" {
  var screen = open(shop_with_promises())
  screen.app.set_today(day(29))
  text = screen.press(ranking_tab + selecting(1) + "x" + finished_tab)
  expect not text.contains("LATE") and not text.contains("Promised")
  expect screen.press(ranking_tab + selecting(3) + "x" + finished_tab)
    .contains("Promised by 31 Jan 2027, but finished 2 days late.")
}

test "a prerequisite can't be dated as finished in a period that hasn't begun" {
  var screen = open(shop())
  _ = screen.press(selecting(4) + "x")
  text = screen.press(finished_tab + editing(:finished_on, "P3"))
  expect saved().items[3].finished_on == monday and text.contains("can't be after today")
}

test "any day or period that has begun is accepted as when an item was finished, and no other" {
  today = day(each(0, 13, 14))
  (text, first, last) = each(
    ("2026-12-30", day(-5), day(-5)),
    ("2027-01-17", day(13), day(13)),
    ("2027-01-18", day(14), day(14)),
    ("2027-01-19", day(15), day(15)),
    ("P1", day(0), day(13)),
    ("P2", day(14), day(27)),
  )

  var screen = open(shop())
  _ = screen.press(selecting(1) + "x")
  screen.app.set_today(today)
  _ = screen.press(finished_tab + editing(:finished_on, text))
  expect (screen.app.mode is :browsing) == (first <= today)
  expect saved().items[0].finished_on == if first <= today { min(last, today) } else { monday }
}
