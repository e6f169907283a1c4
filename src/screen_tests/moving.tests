// Previewing a move with Space or `s`, and keeping or canceling it.
import system { FakeDisk }
import ../board { Board }
import ../samples { backlog_needing, day, ids, monday, shop, shop_with_promises, tight }
import ./harness { open, open_example, outline, saved }
import ./keys {
  changes_tab, down, enter, escape, finding, finished_tab, home, page_down, page_up, plan_tab,
  promises_tab, ranking_tab, selecting, space, up,
}

with Fs, Disk, FileInfo = FakeDisk.new()

test "a lift is previewed, with what it carries and pushes out, and saved only when it's kept" {
  var screen = open(shop_with_promises())
  text = screen.press(selecting(5) + space + home)
  expect text.contains("1 #4 Audit log · 2 1 P2→P1\n2 #5 Export 1 3 0.5 P3→P1\n3 #1 Checkout")
  expect text.contains("If #5 moves here\nPromises broken (2): #2 Gift cards (P1→P2), #3 Search")
  expect text.contains("Carried along (1): #4 Audit log") and saved() == shop_with_promises()

  expect screen.press(enter).contains("Lifted #5\nPromises broken (2)")
  expect ids(saved().items) == [4, 5, 1, 2, 3, 6] and screen.app.selected_id() == 5
  expect screen.press(changes_tab).contains("Carried along\n1 #4 Audit log")
}

test "a lowered item carries what needs it, and a click opens all that the move did" {
  var screen = open_example()
  expect screen.press(selecting(1) + space + down + down + enter).contains("Lowered #1")
  expect screen.ranking()[..5] == [3, 4, 1, 2, 5]

  _ = screen.click("4 Changes")
  expect screen.app.tab == :changes
  expect outline(screen.app, changes_tab).join(" ")
    == "Promises broken #1 Pushed out #1 #2 #5 Carried along #2 Sooner #4 #6"
}

test "Page Down and Page Up move an item ten places" {
  var screen = open(backlog_needing(List.filled(25, List<Int>())))
  _ = screen.press(ranking_tab + selecting(1) + space + page_down + page_down + page_up + enter)
  expect saved().position(1) == 10
}

test "Esc puts everything back" {
  var screen = open(shop_with_promises())
  before = screen.press(selecting(5))
  expect screen.press(space + up + up + changes_tab + down) != before
  expect screen.press(escape + plan_tab).contains("5 #5 Export 1 3 0.5 P3\n")
  expect screen.app.board.backlog == shop_with_promises() and saved() == shop_with_promises()
}

test "the Changes tab opens at the bad news, and the moved item is selected again afterward" {
  var screen = open(shop_with_promises())
  expect screen.press(selecting(5) + space + home + changes_tab)
    .contains("These promises slipped with the latest")
  expect screen.press(down + plan_tab).contains("#5 Export · needs #4")
}

test "a finished prerequisite isn't carried, and holds nothing up" {
  var screen = open(shop())
  _ = screen.press(selecting(4) + "x" + ranking_tab)
  text = screen.press(selecting(5) + space + home)
  expect text.contains("1 #5 Export 1 3 0.5 P1\n2 #1 Checkout") and not text.contains("Carried")
}

test "a new day cancels a preview, whichever tab is open, and the item can be picked up again" {
  var screen = open(shop_with_promises())
  _ = screen.press(
    selecting(5)
      + space
      + home
      + each(plan_tab, ranking_tab, promises_tab, changes_tab, finished_tab)
  )
  expect screen.app.prepare_for_key(monday) and screen.app.mode is :moving(_, _)

  today = day(each(-1, 1, 14))
  expect not screen.app.prepare_for_key(today) and screen.app.prepare_for_key(today)
  expect screen.press("").contains("A new day began. Pick #5 up again.")
  expect screen.app.board.value == Board.new(shop_with_promises(), today)
  expect saved() == shop_with_promises() and screen.app.undo.is_empty()
  expect screen.press(plan_tab + selecting(5) + space + home + enter).contains("Lifted #5")
}

test "s finds the lift that gains a period, or says that there's none" {
  var screen = open(shop_with_promises())
  expect screen.press(selecting(1) + "s").contains("No higher rank would deliver #1 sooner.")
    and screen.app.mode is :browsing
  expect screen.press(selecting(5) + "s").contains("Promises broken (1): #3 Search (P2→P3)")
  expect screen.press("ss").contains("No higher rank would deliver #5 sooner.")
  _ = screen.press(enter)
  expect ids(saved().items) == [1, 4, 5, 2, 3, 6]
}

test "s previews a step that gains a period, and giving up after it leaves that preview" {
  var screen = open(tight(3, [(0, 7), (2, 4), (4, 1), (3, 1), (2, 0)], last_needs: [2, 3]))
  preview = "4 #5 Item 5 2 · · P3→P2\n5 #4 Item 4 3 1 · P2→P3"
  expect screen.press(ranking_tab + selecting(5) + "s").contains(preview)
  text = screen.press("s")
  expect text.contains("No higher rank would deliver #5 sooner.") and text.contains(preview)
}

test "s pushes out no more than the lowest gain does" {
  estimates = [(2, 2), (2, 5), (4, 2), (2, 3), (2, 6), (0, 7), (1, 4)]
  var screen = open(tight(4, estimates, last_needs: [5, 6]))
  text = screen.press(selecting(7) + "s")
  expect text.contains("#7 Item 7 1 4 · P4→P3")
    and text.contains("Pushed out (1): #4 Item 4 (P3→P4)")
}

test "pressing s three times on the example gives the screen in README.md" {
  var screen = open_example()
  screen.session.resize((80, 40))  // This needs no scrollbar.
  expect screen.press(finding("bulk") + "sss").contains("""
    P1 4 Jan – 17 Jan 2027 2/5 17/18 8.5/9 now
    1 #7 Roles and permissions 1 6 3 P3→P1
    2 #8 Audit log · 4 2 P4→P1
    3 #9 Bulk export 1 5 2 P4→P1
    6 #3 Fix rounding on invoices · 2 1.5 P1
    P2 18 Jan – 31 Jan 2027 4/5 15/18 7/8
    4 #1 Faster checkout 2 8 3 P1→P2 SLIPPED
    """)
}
