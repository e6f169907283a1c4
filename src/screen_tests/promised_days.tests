// Delivery days, and the promises that they keep or break.
import system { FakeDisk }
import ../samples { day, shop_with_promises }
import ./harness { open, open_example, reopen }
import ./keys { changes_tab, editing, promises_tab, selecting, selecting_period }

with Fs, Disk, FileInfo = FakeDisk.new()

test "the promises that slipped are listed first, with how late they are" {
  var screen = open(shop_with_promises())
  expect not screen.press("").contains("slipped")
  _ = screen.press(selecting(2) + editing(:not_before, "P3"))
  text = screen.press(promises_tab)
  expect text.contains("1 slipped · 1 too large")
  expect text.contains("""
    Slipped
    2 #2 Gift cards 1 5 2 P1→P3 SLIPPED
    Promised to Acme by 17 Jan 2027, but 26 days late.
    On track
    3 #3 Search 2 8 3 P2 promised
    Promised by 31 Jan 2027.
    """)
}

test "a promise for a period's last Friday is on track" {
  var screen = open_example()
  text = screen.press(selecting(1) + editing(:promised_by, "2027-01-15"))
  expect text.contains("In P1, ready by 15 Jan 2027.\nPromised to Northwind by 15 Jan 2027.")
  expect text.contains("Faster checkout 2 8 3 P1 promised")
  late = screen.press(editing(:promised_by, "2027-01-14"))
  expect late.contains("P1 SLIPPED") and late.contains("by 14 Jan 2027, but 1 day late.")
  expect screen.press(editing(:promised_by, "P1")).contains("Promised to Northwind by 17 Jan 2027.")
}

test "after that Friday, the period's work is ready today" {
  var screen = open_example(today: 16)
  expect screen.press(selecting(1))
    .contains("In P1, ready by 16 Jan 2027.\nPromised to Northwind by 17 Jan 2027.")
  expect screen.press(editing(:promised_by, "2027-01-15"))
    .contains("by 15 Jan 2027, but 1 day late.")
}

test "the delivery day follows the day of the week on which a period ends" {
  var screen = open_example()
  expect screen.press(selecting_period(1) + editing(:first_day, "2027-01-06") + selecting(1))
    .contains("ready by 19 Jan 2027.\nPromised to Northwind by 17 Jan 2027, but 2 days late.")
  text = screen.press(selecting_period(1) + editing(:first_day, "2027-01-03") + selecting(1))
  expect text.contains("P1 3 Jan – 16 Jan 2027") and text.contains("ready by 15 Jan 2027.")
}

test "a not-before date on a period's closing weekend means the next period, whatever today is" {
  var screen = open_example()
  text = screen.press(
    selecting(3) + editing(:promised_by, "2027-01-15") + editing(:not_before, "2027-01-15")
  )
  expect text.contains("In P1, ready by 15 Jan 2027.\nPromised by 15 Jan 2027.")

  expect screen.press(editing(:not_before, each("2027-01-16", "2027-01-17")))
    .contains("In P2, ready by 29 Jan 2027.\nPromised by 15 Jan 2027, but 14 days late.")
  expect screen.planned_in(2) == [3, 4, 6]
  expect screen.press("s").contains("No higher rank would deliver #3 sooner.")

  var on_sunday = reopen(day(13))
  expect on_sunday.press(selecting(3)).contains("In P2, ready by 29 Jan 2027.")

  _ = screen.press(selecting_period(1) + editing(:first_day, "2027-01-06"))
  expect screen.press(selecting(3)).contains("In P1, ready by 19 Jan 2027.")
}

test "a change says what it pushed out, in brief and in the Changes tab" {
  var screen = open(shop_with_promises())
  expect screen.press(selecting_period(1) + editing(:building, "7")).contains("""
    Edited P1
    Promises broken (2): #2 Gift cards (P1→P2), #3 Search (P2→P3)
    Pushed out (2): #2 Gift cards (P1→P2), #3 Search (P2→P3)
    Sooner (2): #4 Audit log (P2→P1), #5 Export (P3→P2)
    """)
  expect screen.press(changes_tab).contains("Sooner\n4 #4 Audit log · 2 1 P2→P1\n5 #5 Export")
}
