// What the screen draws, and finding one's way around it.
import system { FakeDisk }
import ../item { Id }
import ../samples { shop, shop_with_promises }
import ./harness { open, open_example, reopen, saved }
import ./keys {
  adding_period, beginning, down, editing, enter, escape, finding, ranking_tab, recording,
  selecting, typing, typing_days,
}

with Fs, Disk, FileInfo = FakeDisk.new()

test "the plan shows each period's days and items between cut lines" {
  var screen = open(shop())
  expect screen.press("").contains("""
    Rank Item Design Build Test Period
    P1 4 Jan – 17 Jan 2027 3/4 10/10 4/5 now
    1 #1 Checkout 2 5 2 P1
    2 #2 Gift cards 1 5 2 P1
    P2 18 Jan – 31 Jan 2027 2/4 10/10 4/5
    3 #3 Search 2 8 3 P2
    4 #4 Audit log · 2 1 P2
    P3 1 Feb – 14 Feb 2027 1/4 3/10 0.5/5
    5 #5 Export 1 3 0.5 P3
    Not in any period
    6 #6 Rewrite 3 40 5 TOO LARGE
    """)
}

test "the headings line up with their columns" {
  var screen = open(shop())
  frame = screen.render()
  lines = frame.text().lines().map(line => Text(line))
  expect lines[1].find_bytes("Period") == lines[3].find_bytes("P1")
}

test "the selected item is explained, and stays selected in another tab" {
  var screen = open(shop())
  expect screen.press(selecting(5)).contains("#5 Export · needs #4\nIn P3, ready by 12 Feb 2027.")
  expect screen.press(ranking_tab + down).contains("#6 Rewrite\nToo large for any coming period.")
}

test "an item that's waiting says what for" {
  var screen = open(shop())
  text = screen.press(selecting(1) + editing(:needs, "6"))
  expect text.contains("2 #1 Checkout 2 5 2 P1→out") and text.contains("Waiting for #6")
  expect text.contains("Carried along (1): #6 Rewrite")
  screen = reopen()
  expect screen.press("").contains("2 #1 Checkout 2 5 2 waiting")
}

test "a new file is led to its first period and item" {
  var screen = reopen()
  expect screen.press("").contains("Press n") and not Fs.files.has("backlog.json")
  expect screen.press("n" + typing_days("4", "10", "5") + enter).contains("Press a")
  expect screen.press(adding_period)
    .contains("P1 4 Jan – 17 Jan 2027 0/4 0/10 0/5 now\nP2 18 Jan – 31 Jan 2027 0/4 0/10 0/5")
}

test "an item is found by its title, customer or number" {
  var screen = open(shop_with_promises())
  for (query, id) in [("AUDIT", 4), ("acme", 2), ("#6", 6), ("ch", 1), ("ch", 3)] {
    _ = screen.press(finding(query))
    expect screen.app.selected_id() == Id(id)
  }

  expect screen.press("/x" + enter).contains(`Nothing in this list matches "chx".`)
}

test "the help takes every key until it's closed" {
  var screen = open(shop())
  expect screen.press(selecting(1) + "?d").contains("Add the next period") and saved() == shop()
  expect not screen.press(escape).contains("Add the next period")
}

test "the whole list of keys fits at 80 by 24" {
  var screen = open_example()
  text = screen.press("?")
  expect ["Keys", "↑ ↓ Select a line", "h Split the item", "q Quit", "Esc closes this"].all(
    line => text.contains(line)
  )
}

test "a short message leaves the list as long as it was" {
  var screen = open_example()
  above = screen.press("").cut_text("─\n").0
  expect screen.press("d").starts_with("{above}─\nSelect an item or the last period")
}

test "at 80 by 24, neither being under way nor days worked hides anything else" {
  var screen = open_example()
  _ = screen.press(
    beginning([11])
      + enter
      + typing(:title, " and more".repeat(10))
      + enter
      + editing(:promised_by, "P2")
  )
  text = screen.press(recording(11, "10.25", "10.25", "10.25"))
  expect text.lines()
    .any(line => line.contains("#11 ▸ Rewrite") and line.contains("TOO LARGE SLIPPED"))
  expect text.contains("""
    Under way. Too large for any coming period. Split it, or add days.
    Promised by 31 Jan 2027, but not in any period.
    Worked so far: 10.25 design, 10.25 build, 10.25 test.
    """)

  help = screen.press("?")
  expect ["b Begin the item", "w Record the days", "Esc closes this"].all(
    line => help.contains(line)
  )
}
