// What becomes of an open form when someone else changes the same item or period.
import system { FakeDisk }
import ../samples { day, shop, shop_with_promises }
import ./harness { open, open_example, reopen, saved }
import ./keys {
  adding, adding_period, clear, editing, enter, ranking_tab, recording, retyping, selecting,
  selecting_period, tab, typing,
}

with Fs, Disk, FileInfo = FakeDisk.new()

test "a prerequisite that someone else has just given an item isn't dropped by my form" {
  var mine = open(shop()), theirs = reopen()
  opening = ranking_tab + selecting(4) + enter
  _ = mine.press(opening + typing(:needs, "1"))
  _ = theirs.press(opening + typing(:needs, "3") + enter)
  text = mine.press(enter)
  _ = mine.press(enter)
  expect saved().items[3].needs == [3]
  expect text.contains("Needs #3") and text.contains(`Needs (you had "1")`)
}

test "after a reload, a form shows what the file has, and a field can be put back as it was" {
  var mine = open(shop()), theirs = reopen()
  _ = mine.press(selecting(1) + enter + typing(:title, "!"))
  _ = theirs.press(selecting(1) + editing(:design, "4"))
  text = mine.press(enter)
  _ = mine.press(retyping(:design, "2") + enter)
  expect saved().items[0].title == "Checkout!" and saved().items[0].estimate.design == 2
  expect text.contains("Design days 4")
}

// Three things that each field might hold. The first is what it holds in the shop with promises.
const item_texts: List<[Text; 3]> = [
  ["Search", "Find", "Seek"],
  ["2", "", "1.5"],
  ["8", "", "7"],
  ["3", "", "4"],
  ["", "#1", "#1, #2"],
  ["", "2027-01-05", "2027-02-01"],
  ["2027-01-31", "2027-01-17", "2027-02-14"],
  ["", "Acme", "Zenith"],
]

const period_texts: List<[Text; 3]> = [
  ["4", "", "1.5"],
  ["10", "", "7"],
  ["5", "", "4"],
  ["2027-01-04", "2027-01-03", "2027-01-05"],
]

// Retypes every field of a form, with the text that's picked for it.
fn retyping_all(texts: [[Text; 3]], picks: [u8; 8]) -> Text {
  List.filled_by(texts.size, at => clear + texts[at][picks[at] % 3]).join(tab)
}

test "when two people edit one thing, a field keeps the first change that was saved to it" (
  is_item: Bool,
  my_picks: [u8; 8],
  their_picks: [u8; 8],
) {
  (keys, texts) = if is_item {
    (ranking_tab + selecting(3) + enter, item_texts)
  } else {
    (selecting_period(1) + enter, period_texts)
  }

  var mine = open(shop_with_promises()), theirs = reopen()
  _ = mine.press(keys + retyping_all(texts, my_picks))
  _ = theirs.press(keys + retyping_all(texts, their_picks) + enter)
  expected = List.filled_by(texts.size, at => {
    texts[at][if their_picks[at] % 3 == 0 { my_picks[at] % 3 } else { their_picks[at] % 3 }]
  })

  // If the form stays open, it shows what the next Enter will save.
  _ = mine.press(enter)
  if mine.app.mode is :editing(form) {
    expect form.entries.map(entry => entry.text) == expected
    _ = mine.press(enter)
  }

  var later = reopen()
  _ = later.press(keys)
  expect later.app.mode is :editing(form) and form.entries.map(entry => entry.text) == expected
}

test "a form for a period or an item that someone else has deleted changes nothing" {
  (keys, refusal) = each(
    (selecting_period(3), "Someone else has removed P3."),
    (selecting(6), "There's no item #6."),
  )
  var mine = open(shop()), theirs = reopen()
  _ = mine.press(keys + enter + clear + "1")
  _ = theirs.press(keys + "d")
  expect mine.press(enter + enter).contains(refusal) and saved() == theirs.app.board.backlog
}

test "a form for an item whose addition was undone doesn't edit a newer item" {
  var theirs = open(shop())
  _ = theirs.press(adding("First"))
  var mine = reopen()
  _ = mine.press(selecting(7) + enter + typing(:design, "3"))
  _ = theirs.press("u" + adding("Second"))
  text = mine.press(enter + enter)
  expect saved() == theirs.app.board.backlog and text.contains("There's no item #7.")
}

test "a period that two people add at once is added once" {
  var mine = open(shop()), theirs = reopen()
  _ = theirs.press("n" + typing(:design, "0") + enter)
  expect mine.press(adding_period + enter).contains("P4 is no longer the next period.")
  expect saved().calendar.periods.map(period => period.days.design) == [4, 4, 4, 40]
}

test "adding a period doesn't move back a calendar that someone else has moved" {
  var mine = open(shop()), theirs = reopen()
  _ = theirs.press(selecting_period(1) + editing(:first_day, "2027-01-11"))
  expect mine.press(adding_period).contains("First day 2027-02-22")
  _ = mine.press(enter)
  expect saved().calendar.start == day(7) and saved().calendar.periods.size == 4
}

test "my record doesn't overwrite one that someone else has just made for the same day" {
  on = each("2027-01-06", "2027-01-05", "P1")
  var mine = open_example()
  _ = mine.press(each("", recording(1, "0", "1", "0", on)))
  var theirs = reopen(day(2))
  _ = theirs.press(recording(1, "2", "5", "0", on))
  text = mine.press(recording(1, "", "3", "1", on))
  expect text.contains(`Build days (you had "3")`)
    and text.contains("2027 2 design, 5 build, 0 test")
  _ = mine.press(enter)
  expect saved().items[0].records.map(each => each.days) == [samples.effort(2, 5, 1)]
}

test "two people's records for different days are both kept, if the estimate has room for them" {
  var mine = open_example(), theirs = reopen(day(2))
  _ = theirs.press(recording(1, "0", "5", "0", on: "2027-01-05"))
  expect mine.press(recording(1, "0", "4", "")).contains("Try again")
  expect mine.press(enter).contains("more build days")
  expect mine.press(retyping(:building, "3") + enter)
    .contains("Worked so far: 0 design, 8 build, 0 test.")
}

test "no days are recorded on an item that someone else has finished or deleted" {
  (key, refusal) = each(("x", "Someone else has finished #3."), ("d", "There's no item #3."))
  var mine = open_example(), theirs = reopen(day(2))
  _ = theirs.press(selecting(3) + key)
  expect mine.press(recording(3, "0", "1", "0") + enter).contains(refusal)
  expect saved() == theirs.app.board.backlog
}
