// Periods and their cut lines.
import system { FakeDisk }
import extra/tui { Style }
import ../report
import ../rows
import ../samples { day, shop }
import ./harness { open, open_example, outline, reopen, saved }
import ./keys {
  clear, editing, enter, home, plan_tab, ranking_tab, selecting, selecting_period, space,
}

with Fs, Disk, FileInfo = FakeDisk.new()

test "when a period ends, its work flows into the next" {
  var screen = open(shop())
  screen.app.set_today(day(14))
  text = screen.press("")
  expect text.contains("1 #1 Checkout 2 5 2 P1→P2") and not text.contains("P1 4 Jan")
}

test "a period keeps its cut line through its last day" {
  var screen = open(shop())
  screen.app.set_today(day(41))
  text = screen.press("")
  expect text.contains("P3 1 Feb – 14 Feb 2027 3/4 10/10 4/5 now\n1 #1 Checkout")
  expect not text.contains("no coming periods")

  screen.app.set_today(day(42))
  expect screen.press("").contains("no coming periods")
}

test "fewer days in a period redraw its line" {
  var screen = open(shop())
  text = screen.press(selecting_period(1) + editing(:building, "7.5"))
  expect text.contains("2/4 7/7.5 3/5 now\n1 #1 Checkout 2 5 2 P1\n4 #4 Audit log · 2 1 P2→P1\nP2")
}

test "changing a period's first day moves them all" {
  var screen = open(shop())
  expect screen.press(selecting_period(1) + editing(:first_day, "9999-12-01"))
    .contains("outside the years")
  expect screen.press(clear + "2027-01-11" + enter).contains("P3 8 Feb – 21 Feb 2027")
}

test "periods that ended without being entered are added with no days" {
  _ = open_example()
  var screen = reopen(day(87))  // 1 Apr 2027
  offer = screen.press("n")
  expect [
    "new period P7",
    "Design days 5",
    "Build days 18",
    "Test days 9",
    "First day 2027-03-29",
  ].all(line => offer.contains(line))

  _ = screen.press(enter)
  expect outline(screen.app, plan_tab).filter(line => line.starts_with("P"))
    == ["P7 29 Mar – 11 Apr 2027 4/5 17/18 8.5/9 now"]
  expect screen.planned_in(7) == [1, 2, 3]
  expect saved().calendar.periods[4..6].all(period => period.days == samples.effort(0, 0, 0))
}

test "only the last period can be deleted" {
  var screen = open(shop())
  expect screen.press(selecting_period(1) + "d").contains("Select an item or the last period")
  expect screen.press(selecting_period(3) + "d").contains("Pushed out (1): #5 Export (P3→out)")
}

test "a cut line can't be finished or moved" {
  (key, refusal) = each(
    ("x", "Select an item to finish."),
    (space, "Select an unfinished item to move."),
    ("s", "Select an unfinished item to move."),
  )
  var screen = open_example()
  before = copy Fs.files["backlog.json"]
  expect screen.press(selecting_period(1) + key).contains(refusal)
  expect Fs.files["backlog.json"] == before
}

test "a cut line shows an overrun, which isn't taken from the next period" {
  var screen = open_example()
  expect screen.press(ranking_tab + "xxxx" + plan_tab + home + selecting(5)).contains("""
    P1 4 Jan – 17 Jan 2027 7/5 27/18 12.5/9 now
    P2 18 Jan – 31 Jan 2027 3/5 13/18 6/8
    1 #5 Gift cards 2 8 4 P2 promised
    2 #6 Order history 1 5 2 P3→P2
    P3
    """)
  expect screen.style_of(each("7/5", "27/18", "12.5/9")) == rows.alarm
  printed = report.text(screen.app.board.value)
  expect printed.contains("(Design 7/5, Build 27/18, Test 12.5/9)")
  expect printed.contains("(Design 3/5, Build 13/18, Test 6/8)")
}

test "a specialty that's just full isn't colored as an overrun" {
  var screen = open(shop())
  _ = screen.press(selecting(6) + "x")
  expect screen.style_of("40/10") == rows.alarm
  expect screen.style_of("5/5") == Style { ..rows.caution, bold: true }
}
