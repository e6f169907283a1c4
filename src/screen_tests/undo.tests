// Undo and redo.
import system { FakeDisk }
import ../samples { ids, shop }
import ./harness { open, reopen, saved }
import ./keys { adding, adding_period, enter, home, selecting, space }

with Fs, Disk, FileInfo = FakeDisk.new()

test "changes are undone and redone in order, in the file too" {
  var screen = open(shop())
  _ = screen.press(selecting(5) + space + home + enter + "d")
  expect screen.press("uu").contains("Undone: Lifted #5") and saved() == shop()
  expect screen.press("u").contains("nothing to undo")
  expect screen.press("r").contains("Lifted #5") and ids(saved().items) == [4, 5, 1, 2, 3, 6]
  expect screen.press(adding_period + "r").contains("nothing to redo")
}

test "undoing an addition doesn't free its number" {
  var screen = open(shop())
  _ = screen.press(adding("First") + each("u", "duu", "uru"))
  screen = reopen()
  _ = screen.press(adding("Second"))
  expect ids(saved().items) == [1, 2, 3, 4, 5, 6, 8]
}
