// Adding and editing an item.
import system { FakeDisk }
import ../samples { shop }
import ./harness { open, saved }
import ./keys {
  clear, down, enter, escape, finished_tab, selecting, selecting_period, shift_tab, tab, typing,
  typing_days, up,
}

with Fs, Disk, FileInfo = FakeDisk.new()

test "an item that's added is planned, selected and saved" {
  var screen = open(shop())
  text = screen.press("a" + typing(:title, "Tooltips") + typing_days("1", "", "1") + enter)
  expect text.contains("4/4 10/10 5/5") and text.contains("7 #7 Tooltips 1 · 1 P1")
  expect text.contains("#7 Tooltips\nIn P1") and saved().items[6].title == "Tooltips"
}

test "a mistake keeps the form open at its field, and Esc drops the form" {
  var screen = open(shop())
  expect screen.press(selecting(1) + enter + typing_days("x", "", "") + enter)
    .contains("Give a number of days")
  expect screen.session.focused_name() == "design"
  expect screen.press(clear + typing(:needs, "1") + enter).contains("An item can't need itself.")
  expect not screen.press(escape).contains("Item #1") and saved() == shop()
}

test "Tab and the arrows go through a form's fields in order" {
  (forward, back) = each((tab, shift_tab), (down, up))
  for (opening, fields) in [
    (selecting_period(1) + enter, "design building testing first_day"),
    (selecting(1) + "w", "worked_on design building testing"),
    ("a", "title design building testing needs not_before promised_by promised_to"),
    (
      selecting(1) + "x" + finished_tab + enter,
      "title design building testing needs not_before promised_by promised_to finished_on",
    ),
  ] {
    var screen = open(shop())
    names = fields.words().list()
    for at, name in names {
      _ = screen.press(if at == 0 { opening } else { forward })
      expect screen.session.focused_name() == name
    }

    _ = screen.press(back)
    expect screen.session.focused_name() == names[names.size - 2]
  }
}
