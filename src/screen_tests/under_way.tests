// Beginning and pausing an item with `b`.
import system { FakeDisk }
import ../samples { day, ids }
import ./harness { open_example, reopen, saved }
import ./keys {
  beginning, editing, end, enter, escape, finished_tab, home, retyping, selecting, space, typing,
}

with Fs, Disk, FileInfo = FakeDisk.new()

const stays_first = "Work under way stays first; b pauses it."

test "beginning or pausing an item moves it to just below the other work under way" {
  var screen = open_example()
  before = saved()
  expect screen.press(beginning([8]))
    .contains("#8 can't be under way unless #7, which it needs, is under way or finished.")
  expect saved() == before

  expect screen.press(beginning([4])).contains("Began #4")
    and screen.ranking()[..5] == [4, 1, 2, 3, 5]
  expect screen.ids_at(screen.app.impact.later) == [2, 3, 5]
  expect screen.press(beginning([7])).contains("Promises broken (1): #1 Faster checkout")
  expect screen.ranking()[..5] == [4, 7, 1, 2, 3] and screen.planned_in(1) == [4, 7, 3]

  paused = screen.press(beginning([4]) + home)
  expect paused.contains("Paused #4") and screen.ranking()[..5] == [7, 4, 1, 2, 3]
  expect screen.app.impact.was.is_empty()
  var restarted = reopen(day(2))
  for text in [paused, restarted.press("")] {
    expect text.count("▸") == 1 and text.contains("1 #7 ▸ Roles and permissions")
  }

  expect screen.press("uuu").contains("Undone: Began #4") and saved() == before
}

test "an item under way needs only items that are finished or under way" {
  var screen = open_example()
  _ = screen.press(beginning([1, 2, 3]))
  before = saved()
  expect screen.press(beginning([1])).contains("#2 can't be under way unless #1,")
  expect screen.press(selecting(3) + editing(:needs, "6"))
    .contains("#3 can't be under way unless #6,")
  expect saved() == before

  _ = screen.press(escape + beginning([2]))
  expect screen.ranking()[..4] == [1, 3, 2, 4]
  _ = screen.press(selecting(1) + editing(:needs, "3"))
  expect screen.ranking()[..4] == [3, 1, 2, 4]
}

test "neither s nor Space takes an item past work of the other kind" {
  var screen = open_example()
  expect screen.press(beginning([1, 2]) + selecting(9) + "s").contains("Bulk export 1 5 2 P4→P3")
  expect screen.press("s").contains("Bulk export 1 5 2 P4→P2")
  expect screen.ranking() == [1, 2, 3, 7, 8, 9, 4, 5, 6, 10, 11, 12]
  expect screen.press("s").contains("No higher rank would deliver #9 sooner.\n{stays_first}")
  _ = screen.press(escape + space + home)
  expect screen.ranking()[..6] == [1, 2, 7, 8, 9, 3]
  _ = screen.press(escape + selecting(1) + space + end)
  expect screen.app.mode is :moving(_, _) and screen.ranking() == List.filled_by(12, at => at + 1)
}

test "s mentions work under way only for an item that it holds back" {
  var screen = open_example()
  text = screen.press(each("", beginning([1, 2])) + selecting(2) + "s")
  expect text.contains("No higher rank would deliver #2 sooner.") and not text.contains(stays_first)
}

test "an item that's reopened, by x or by its form, goes below the work under way" {
  reopening = each("x", editing(:finished_on, ""))
  var screen = open_example()
  _ = screen.press(selecting(1) + "x" + selecting(3) + each("x", "bx") + beginning([2, 6]))
  expect screen.press(finished_tab + "b").contains("Select an unfinished item")
  expect screen.press(selecting(1) + reopening).contains("#2 can't be under way unless #1,")
  _ = screen.press(escape + selecting(3) + reopening)
  expect screen.ranking()[..5] == [2, 6, 3, 4, 5]
  expect ids(saved().items.filter(item => item.under_way)) == [2, 6]
}

test "one form can reopen an item and give it prerequisites of both kinds" {
  var screen = open_example()
  _ = screen.press(selecting(1) + "x" + beginning([3, 6]))
  _ = screen.press(
    finished_tab + enter + typing(:needs, "6 8") + retyping(:finished_on, "") + enter
  )
  expect screen.ranking()[..6] == [3, 6, 7, 8, 1, 2] and saved() == screen.app.board.backlog
}
