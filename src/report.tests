import ./item { Promise }
import ./samples { day, monday, record, shop, shop_with_promises }

test "the report has the plan, what's left out and what slipped" {
  expect text(Board.new(shop_with_promises(), day(14))) == """
    Plan as of 18 Jan 2027

    P2  18 Jan – 31 Jan 2027  (Design 3/4, Build 10/10, Test 4/5)
      1. #1 Checkout (2, 5, 2)
      2. #2 Gift cards (1, 5, 2)

    P3  1 Feb – 14 Feb 2027  (Design 2/4, Build 10/10, Test 4/5)
      3. #3 Search (2, 8, 3)
      4. #4 Audit log (0, 2, 1)

    Not in any period
      5. #5 Export (1, 3, 0.5)
         No period that it's allowed in has room.
      6. #6 Rewrite (3, 40, 5)
         Too large for any coming period. Split it, or add days.

    Promises that slipped
      #2 Gift cards
         Promised to Acme by 17 Jan 2027, but 12 days late.
      #3 Search
         Promised by 31 Jan 2027, but 12 days late.
    """
}

test "the report says what an item is waiting for, and that its promise has no date to meet" {
  var backlog = shop()
  _ = backlog.update(Item { ..backlog.items[4], needs: [4, 6], promise: Promise { by: day(99) } })
  expect text(Board.new(backlog, monday)).ends_with("""
      6. #5 Export (1, 3, 0.5)
         Waiting for #6, which isn't in any period.

    Promises that slipped
      #5 Export
         Promised by 13 Apr 2027, but not in any period.
    """)
}

test "a title can't send commands to the terminal" {
  var backlog = shop()
  _ = backlog.update(Item { ..backlog.items[0], title: "\x1b[2J" })
  report = text(Board.new(backlog, monday))
  expect not report.contains("\x1b") and report.ends_with("No promises slipped.")
}

test "finished work is added up exactly, however large its estimates" {
  var backlog = shop()
  for at in 0..3 {
    estimate = samples.effort(0, 90_000_000_000_000_000.01, 0)
    _ = backlog.update(Item { ..backlog.items[at], estimate, finished_on: monday })
  }

  expect text(Board.new(backlog, monday)).contains("Build 270000000000000000.03/10,")
}

test "the report has an item's days left, and those worked so far" {
  var backlog = shop()
  record(edit backlog, 1, day(-1), samples.effort(2, 1, 0))
  record(edit backlog, 1, monday, samples.effort(0, 0.5, 0))
  expect text(Board.new(backlog, monday)).contains("""
    P1  4 Jan – 17 Jan 2027  (Design 1/4, Build 9/10, Test 4/5)
      1. #1 Checkout (0, 3.5, 2)
         Worked so far: 2 design, 1.5 build, 0 test.
      2. #2 Gift cards (1, 5, 2)

    """)
}

test "the report says which items are under way" {
  var backlog = shop()
  backlog.begin(1)
  expect text(Board.new(backlog, monday)).contains("""
    Test 4/5)
      1. #2 Gift cards (1, 5, 2)
         Under way.
      2. #1 Checkout (2, 5, 2)

    """)
}
