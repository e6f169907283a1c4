import system { FakeDisk }
import ./app { Tab }
import ./board { Board }
import ./effort { Specialty, format_days }
import ./impact
import ./item { Id }
import ./plan
import ./promises
import ./report
import ./rows
import ./samples { day, ids, model_left, monday, record, shop, shop_with_promises }
import ./words
import ./screen_tests/harness { open, open_example, outline, reopen, saved, saved_item }
import ./screen_tests/keys {
  adding, adding_period, beginning, changes_tab, down, editing, enter, escape, estimating,
  finished_tab, home, plan_tab, promises_tab, ranking_tab, recording, selecting, selecting_period,
  space, typing, up,
}

with Fs, Disk, FileInfo = FakeDisk.new()

test "an item is deleted unless another needs it, and its number isn't used again" {
  var screen = open(shop())
  expect screen.press(ranking_tab + selecting(4) + "d")
    .contains("#4 can't be deleted while #5 needs it.")
  expect screen.press(selecting(6) + "d").contains("Deleted #6 Rewrite")
  screen = reopen()
  _ = screen.press(adding("Smaller rewrite"))
  expect ids(saved().items) == [1, 2, 3, 4, 5, 7]
}

test "deleting an item says that its promise is dropped, however long its title" {
  var screen = open_example()
  _ = screen.press(selecting(4) + enter + typing(:title, " and more".repeat(each(0, 20))) + enter)
  (before, dropped) = (saved(), "Its promise to Fabrikam by 31 Jan 2027 is dropped.")
  text = screen.press("d")
  expect text.contains(dropped) and saved().position(4) is none
  expect text.contains("Sooner (2): #6 Order history (P3→P2), #8 Audit log (P4→P3)")
  expect not screen.press("u").contains("dropped") and saved() == before
  expect screen.press("r").contains(dropped)

  unpromised = screen.press("u" + selecting(6) + "d")
  expect unpromised.contains("Deleted #6") and not unpromised.contains("Its promise")
}

test "a promise isn't called dropped if its item was finished, or couldn't be deleted" {
  var screen = open(shop_with_promises())
  text = screen.press(selecting(2) + "x" + finished_tab + "d")
  expect text.contains("Deleted #2") and not text.contains("dropped")

  Fs.free_bytes = 0
  expect not screen.press(plan_tab + selecting(3) + "d").contains("dropped")
  Fs.free_bytes = 1 << 20
  expect screen.press("d").contains("Its promise by 31 Jan 2027 is dropped.")
}

test "undoing an addition doesn't free its number" {
  var screen = open(shop())
  _ = screen.press(adding("First") + each("u", "duu", "uru"))
  screen = reopen()
  _ = screen.press(adding("Second"))
  expect ids(saved().items) == [1, 2, 3, 4, 5, 6, 8]
}

test "changes are undone and redone in order, in the file too" {
  var screen = open(shop())
  _ = screen.press(selecting(5) + space + home + enter + "d")
  expect screen.press("uu").contains("Undone: Lifted #5") and saved() == shop()
  expect screen.press("u").contains("nothing to undo")
  expect screen.press("r").contains("Lifted #5") and ids(saved().items) == [4, 5, 1, 2, 3, 6]
  expect screen.press(adding_period + "r").contains("nothing to redo")
}

test "a row shows the days left, and the edit form and the Finished tab the whole estimate" {
  var backlog = shop_with_promises()
  record(edit backlog, 2, monday, samples.effort(1, 1.5, 0))
  var screen = open(backlog)
  text = screen.press(selecting(2))
  expect text.contains("2 #2 Gift cards · 3.5 2 P1 promised") and text.contains("""
    #2 Gift cards
    In P1, ready by 15 Jan 2027.
    Promised to Acme by 17 Jan 2027.
    Worked so far: 1 design, 1.5 build, 0 test.
    """)
  expect screen.press(enter).contains("Build days 5")

  finished = screen.press(escape + "x" + finished_tab)
  expect finished.contains("✓ #2 Gift cards 1 5 2")
  expect finished.contains(
    "Its days left count against the period it was finished in. Press x to reopen it."
  )
}

test "days worked in a period that has ended aren't taken from the next, even by finishing" {
  var screen = open_example(today: 15)
  _ = screen.press(selecting(1) + "x" + selecting(3) + "x")
  screen = reopen(day(14))
  expect screen.planned_in(2) == [2, 4]
  expect screen.press(selecting(10)).contains("No period that it's allowed in has room.")

  text = screen.press(home + recording(2, "2", "6", "2", on: "P1"))
  expect text.contains("#2 Saved payment cards · 1 2 P2") and text.contains("4/5 16/18 8/8 now")
  expect text.contains("Worked so far: 2 design, 6 build, 2 test.")
  expect text.contains("Recorded #2's days for 17 Jan 2027")
  expect screen.planned_in(2) == [2, 4, 6] and screen.ids_at(screen.app.impact.sooner) == [6, 7, 10]
  expect screen.press("x").contains("4/5 16/18 8/8 now")
  expect screen.press(finished_tab).contains("#2 Saved payment cards 2 7 4")
}

test "a day's record is replaced, refused, saved and removed" {
  var screen = open_example()
  expect screen.press(recording(1, "2", "5", "0")).contains("4/5 17/18 8.5/9 now")
  expect screen.press("").contains("#1 Faster checkout · 3 3 P1")
  expect screen.press(recording(1, "2", "3", "0")).contains("#1 Faster checkout · 5 3 P1")

  (before, too_many) = (saved(), "#1 can't have more build days worked than estimated.")
  for (keys, refusal) in [
    (recording(1, "0", "5.5", "0", on: "2027-01-05"), too_many),
    (recording(1, "0", "1", "0", on: "2027-01-07"), "The day it was worked can't be after today."),
    (recording(1, "0", "1", "0", on: "P2"), "The day it was worked can't be after today."),
    (recording(1, "0", "1", "0", on: ""), "A record needs a day."),
    (editing(:building, "2"), too_many),
  ] {
    expect screen.press(keys).contains(refusal) and saved() == before
    _ = screen.press(escape)
  }

  screen = reopen(day(2))
  expect screen.press("").contains("#1 Faster checkout · 5 3 P1")
  zero = each("0", "")
  text = screen.press(recording(1, zero, zero, zero, on: each("2027-01-06", "p1")))
  expect text.contains("#1 Faster checkout 2 8 3 P1") and not text.contains("Worked so far")
  expect text.contains("Removed #1's days for 6 Jan 2027")
}

test "days worked out of turn push other work out, and can overrun a period" {
  var screen = open_example()
  before = saved()
  text = screen.press(recording(6, "0", "2", "0") + home)
  expect screen.planned_in(1) == [1, 2] and text.contains("4/5 17/18 7/9 now")
  expect text.contains("Pushed out (2): #3 Fix rounding on invoices (P1→P2), #5 Gift cards (P2→P3)")
  expect text.contains("#6 Order history (P3→P2)") and ids(saved().items) == ids(before.items)
  expect screen.press("u").contains("Undone: Recorded #6") and saved() == before

  expect screen.press(recording(11, "0", "20", "0") + home + down).contains("0/5 20/18 0/9 now")
  expect screen.planned_in(1) == [] and screen.style_of("20/18") == rows.alarm
  expect screen.ids_at(screen.app.impact.slipped) == [1, 4, 5]
}

test "an item is too large only while its days left are" {
  var screen = open_example()
  _ = screen.press(adding_period)
  before = outline(screen.app, plan_tab).filter(line => line.starts_with("P"))
  expect not screen.press(recording(11, "7", "42", "11", on: "2027-01-01")).contains("too large")
  expect screen.planned_in(5) == [11]
  expect outline(screen.app, plan_tab).filter(line => line.starts_with("P"))
    == before[..4] + [Text("P5 1 Mar – 14 Mar 2027 5/5 18/18 9/9")]
  expect screen.press(selecting(12)).contains("#12 Push notifications 1 4 2 no room")
}

test "reopening an item keeps its records" {
  var screen = open_example()
  _ = screen.press(recording(6, "0", "2", "0"))
  before = saved()
  expect screen.press("x" + finished_tab + "w").contains("Select an unfinished item")
  expect screen.press("x").contains("Reopened #6") and saved() == before
}

const stays_charged = "Its spent days stay charged."

test "a deleted item's recorded days stay charged, through undo, redo and a restart" {
  var screen = open_example()
  _ = screen.press(selecting(5) + editing(:promised_by, "P2"))
  expect screen.press(recording(4, "3", "10", "4")).contains("Promises broken (1): #5")
  (before, cut_line) = (saved(), "P1 4 Jan – 17 Jan 2027 5/5 18/18 7/9 now")

  text = screen.press("d")
  expect outline(screen.app, plan_tab)[0] == cut_line and screen.planned_in(1) == [1]
  expect text.contains("Its promise to Fabrikam by 31 Jan 2027 is dropped.\n{stays_charged}")
  expect screen.app.impact.sooner.is_empty() and screen.app.impact.recovered.is_empty()
  expect screen.press(selecting(5)).contains("In P3, ready by 12 Feb 2027.")
  expect screen.press("").contains("but 12 days late.")

  expect not screen.press("u").contains(stays_charged) and saved() == before
  expect outline(screen.app, plan_tab)[0] == cut_line
  expect screen.press("r").contains(stays_charged)
  screen = reopen(day(2))
  expect screen.press("").contains(cut_line) and screen.planned_in(1) == [1]
  expect report.text(screen.app.board.value).contains("(Design 5/5, Build 18/18, Test 7/9)")
}

test "the days that finishing charged stay after a deletion, unless the item is reopened first" {
  var screen = open_example()
  text = screen.press(selecting(3) + "x" + finished_tab + "d")
  expect screen.press(plan_tab).contains("4/5 17/18 8.5/9 now") and screen.planned_in(1) == [1, 2]
  expect text.contains(stays_charged)

  expect not screen.press("u" + finished_tab + "x" + plan_tab + selecting(3) + "d")
    .contains("spent days")
  expect screen.press(home).contains("4/5 15/18 7/9 now")
}

test "a deleted item's days stay with their dates when the periods move" {
  var screen = open_example()
  text = screen.press(recording(6, "0", "2", "0") + "d" + home)
  expect text.contains("4/5 17/18 7/9 now") and screen.planned_in(1) == [1, 2]
  expect text.contains("31 Jan 2027 3/5 12/18 5.5/8") and screen.planned_in(2) == [3, 4]

  expect screen.press(selecting_period(1) + editing(:first_day, "2027-01-11"))
    .contains("24 Jan 2027 4/5 17/18 8.5/9")
  expect screen.planned_in(1) == [1, 2, 3]
  expect screen.press(editing(:first_day, "2027-01-04")).contains("4/5 17/18 7/9 now")
}

test "d speaks of spent days just if there are some, and a removed record leaves none" {
  (keys, has_days) = each(
    (selecting(3) + estimating("0", "0", "0") + "x" + finished_tab, false),
    (recording(3, "0", "1", "0") + recording(3, "0", "0", "0"), false),
    (recording(3, "0", "1", "0", on: "2026-12-01"), true),
    (recording(3, "0", "2", "1.5") + "x" + finished_tab, true),
  )

  var screen = open_example()
  text = screen.press(keys + "d")
  expect text.contains("Deleted #3") and text.contains(stays_charged) == has_days
  expect saved().deleted_work.size == if has_days { 1 } else { 0 }
}

test "at 80 by 24, spent days hide nothing of a dropped promise, however long its customer's name" {
  customer = "Fabrikam" + " and partners".repeat(each(0, 4, 13, 20, 40))
  var screen = open_example()
  _ = screen.press(recording(4, "0", "1", "0") + editing(:promised_to, customer))
  text = screen.press("d").replace("\n", " ")
  expect text.contains("Its promise to {customer} by 31 Jan 2027 is dropped. {stays_charged}")
  expect text.contains("Deleted #4 Product search") and text.contains("q quit")
}

test "the form lists the latest records, newest first" {
  var screen = open_example(today: 12)
  for on in [5, 9, 3, 8, 4, 7, 6] {
    _ = screen.press(recording(11, "0", "{on}", "0", on: "2027-01-0{on}"))
  }

  text = screen.press("w")
  listed = text.lines().filter_map(line => line.cut_text("Jan 2027 0 design, ").1?.first_bytes(7))
  expect listed == ["9 build", "8 build", "7 build", "6 build", "5 build"]
  expect text.contains("Worked on 2027-01-12") and text.contains("and 2 earlier")
}

test "h puts the first half above the item, and what needed the item carries both" {
  var screen = open_example()
  text = screen.press(selecting(8) + "h")
  expect screen.ranking()[6..10] == [7, 13, 8, 9] and saved_item(9).needs == [8]
  expect text.contains("8 #13 Audit log (1) · 2 1 P3") and saved_item(13).needs == [7]
  expect text.contains("9 #8 Audit log (2) · 2 1 P4")
  expect text.contains("#8 Audit log (2) · needs #7, #13\nIn P4")
  expect text.contains("P3 1 Feb – 14 Feb 2027 2/4 13/14 6/7")
  expect text.contains("Split #8 into #13 and #8\nNothing is pushed out.")

  var restarted = reopen(day(2))
  expect restarted.app.board.plan == screen.app.board.plan
  _ = restarted.press(selecting(9) + space + home)
  expect restarted.ranking()[..5] == [7, 13, 8, 9, 1]
}

test "either half can be split again, until the parts fit" {
  var screen = open_example()
  text = screen.press(adding_period.repeat(5) + selecting(11) + "h")
  expect text.contains("#13 Rewrite the mobile app (1) 6 30 10 TOO LARGE")
  expect text.contains("#11 Rewrite the mobile app (2) 6 30 10 TOO LARGE")

  _ = screen.press("h" + selecting(13) + "h")
  expect screen.ranking()[10..] == [15, 13, 14, 11, 12]
  expect [5, 6, 7, 8, 9].map(period => screen.planned_in(period)) == [[15], [13], [14], [11], [12]]
  for (id, ending) in [(15, "(1) (1)"), (13, "(1) (2)"), (14, "(2) (1)"), (11, "(2) (2)")] {
    part = saved_item(Id(id))
    expect part.title == "Rewrite the mobile app {ending}"
      and part.estimate == samples.effort(3, 15, 5)
  }
}

test "both halves have the not-before date, and only the second has the promise" {
  var screen = open_example()
  text = screen.press(selecting(5) + editing(:not_before, "P3") + "h")
  expect text.contains("P3 1 Feb – 14 Feb 2027 3/4 14/14 7/7")
  expect text.contains("#13 Gift cards (1) 1 4 2 P3") and saved_item(13).promise is none
  expect text.contains("#5 Gift cards (2) 1 4 2 P3 promised")
  expect text.contains("not before 1 Feb 2027") and saved_item(13).not_before == day(28)
  expect text.contains("Promised to Northwind by 14 Feb 2027.") and saved_item(13).needs == [2]
}

test "a split reports what it pushes out, and is undone in one step that frees no number" {
  var screen = open_example()
  _ = screen.press(
    selecting(6) + space + up.repeat(3) + enter + selecting(3) + editing(:promised_by, "P1")
  )
  before = saved().items
  text = screen.press(selecting(6) + "h" + home)
  expect text.contains("#13 Order history (1) 0.5 2.5 1 P1") and screen.planned_in(2).has(6)
  expect text.contains("""
    Split #6 into #13 and #6
    Promises broken (1): #3 Fix rounding on invoices (P1→P2)
    Pushed out (1): #3 Fix rounding on invoices (P1→P2)
    """)

  undone = screen.press("u")
  expect undone.contains("#6 Order history 1 5 2") and saved().items == before
  expect undone.contains("Promises mended (1): #3")
  expect screen.press(selecting(6) + "h").contains("Split #6 into #14 and #6")
}

test "the first half is rounded down to a hundredth" {
  var screen = open_example()
  _ = screen.press(selecting(3) + estimating("0.01", "0.05", "1.25") + "h")
  expect saved_item(13).estimate == samples.effort(0, 0.02, 0.62)
  expect saved_item(3).estimate == samples.effort(0.01, 0.03, 0.63)
}

test "an item that's too small isn't split, and uses no number" {
  var screen = open_example()
  _ = screen.press(selecting(3) + estimating("0.01", "0.01", "0"))
  before = copy Fs.files["backlog.json"]
  expect screen.press("h").contains("#3 is too small to split.")
  expect Fs.files["backlog.json"] == before and screen.press(adding("Next")).contains("Added #13")
}

test "h splits only an unfinished item, and not during a move" {
  var screen = open_example()
  _ = screen.press(selecting(1) + "x")
  before = saved()
  for keys in [finished_tab, plan_tab + home, promises_tab + home] {
    expect screen.press(keys + "h").contains("Select an unfinished item to split.")
  }

  preview = screen.press(plan_tab + selecting(2) + space)
  expect screen.press("h") == preview and saved() == before
  text = screen.press(escape + "h")
  expect saved_item(13).needs == [1] and screen.planned_in(1) == [13, 2, 3]
  expect text.contains("P1 4 Jan – 17 Jan 2027 4/5 17/18 8.5/9")
}

test "both halves of work under way are under way, and its days worked stay where they were" {
  var screen = open_example()
  screen.session.resize((80, 40))  // This needs no scrollbar.
  text = screen.press(beginning([1, 2]) + recording(1, "2", "5", "0") + "h")
  expect text.contains("""
    P1 4 Jan – 17 Jan 2027 4/5 17/18 8.5/9 now
    1 #13 ▸ Faster checkout (1) · 1.5 1.5 P1
    2 #1 ▸ Faster checkout (2) · 1.5 1.5 P1 promised
    3 #2 ▸ Saved payment cards 2 7 4 P1
    """)
  expect text.contains("Worked so far: 2 design, 5 build, 0 test.")
  expect saved() == screen.app.board.backlog and saved_item(13).records.is_empty()
}

test "a promise is met only once both halves are" {
  var screen = open_example()
  _ = screen.press(
    adding_period.repeat(2)
      + selecting(11)
      + estimating("6", "30", "10")
      + editing(:promised_by, "P6")
  )
  expect screen.press("h").contains("Promises mended (1): #11 Rewrite the mobile app (2) (out→P6)")
  expect screen.press("x").contains("#11 can't be finished while #13, which it needs, isn't.")
  expect screen.press(selecting(13) + estimating("6", "30", "10"))
    .contains("Promises broken (1): #11")
}

test "the item that's split stays selected, whichever tab is open" {
  (keys, shown) = each(
    (plan_tab, Tab.plan),
    (ranking_tab, Tab.ranking),
    (promises_tab, Tab.promises),
    (changes_tab, Tab.plan),
  )
  var screen = open_example()
  _ = screen.press(beginning([4]) + keys + selecting(5) + "h")
  expect screen.app.selected_id() == 5 and screen.app.tab == shown
  expect screen.press("h").contains("Split #5 into #14 and #5")
}

// Single keys, and a few whole edits, since random keys would rarely fill in a form. They're typed
// into whatever happens to be open, so they can't ask for a field by its name.
table Keys     | text: Str {
  up           | "\x1b[A"
  down         | "\x1b[B"
  home         | "\x1b[H"
  end          | "\x1b[F"
  enter        | "\r"
  escape       | "\x1b"
  pick_up      | " "
  sooner       | "s"
  begin        | "b"
  split        | "h"
  finish       | "x"
  delete       | "d"
  undo         | "u"
  redo         | "r"
  plan_tab     | "1"
  ranking_tab  | "2"
  promises_tab | "3"
  changes_tab  | "4"
  finished_tab | "5"
  find         | "/\x15e\r"
  add_item     | "aNew\t1\t2\t1\t2, 5\t\tP2\r"
  work_today   | "w\t\t2\r"
  work_in_p1   | "w\x15P1\t1\t1\r"
  add_period   | "n\r"
  need_export  | "\r\t\t\t\t\x155\r"
}

type Step = press(Keys) | wait_a_week | resize(u8, u8)

test "whatever is pressed, the screen agrees with the file" (steps: List<Step>) {
  var screen = open(shop_with_promises()), today = 0
  for step in steps.first_items(30) {
    match step {
      :press(keys) => _ = screen.press(keys.text)
      :wait_a_week => {
        today += 7
        screen.app.set_today(day(today))
      }
      :resize(columns, lines) => screen.session.resize((columns % 100, lines % 40))
    }

    // Reading the file checks its ranking, and the order in which items were finished.
    board = screen.app.board.value
    expect saved()
      == if screen.app.mode is :moving(move, _) { move.base.backlog } else { board.backlog }

    if screen.app.tab.lists_all {
      listed = screen.app.rows.filter_map(row => screen.app.item_in(row)?.id)
      unfinished = board.backlog.items.filter(item => item.finished_on is none)
      expect listed.sorted() == unfinished.map(item => item.id).sorted()
    }
  }
}

fn numbered(heading: Str, board: Board, ranks: [Size]) -> List<Text> {
  numbers = ranks.map(rank => "#{board.plan.placements[rank].item.id}")
  if ranks.is_empty() { [] } else { [Text(heading)] + numbers }
}

fn ranks_where(board: Board, test: fn(plan.Placement) -> Bool) -> List<Size> {
  var ranks = List<Size>()
  for rank, each in board.plan.placements {
    if test(each) { ranks.push(rank) }
  }

  ranks
}

// This adds up the items' days itself, and counts days instead of using the calendar's dates.
fn expected_cut_line(board: Board, at: Size) -> Text {
  (first, last) = (day(14 * at), day(14 * at + 13))
  work = board.plan.placements.filter(each => each.slot == :period(at)).map(each => each.item)
    + board.backlog.items.filter(item => item.finished_on is some(on) and first <= on <= last)
  records = (
    board.backlog.items.flat_map(item => item.records) + board.backlog.deleted_work
  ).filter(each => first <= each.day <= last)
  usage = Specialty.all.map(specialty => {
    days = board.period(at).days.days(specialty)
    taken =
      work.sum(item => model_left(item, specialty)) + records.sum(each => each.days.days(specialty))
    "{format_days(taken)}/{format_days(days)}"
  })

  dates = "{words.date(first).cut_last(' ').0} – {words.date(last)}"
  "P{at + 1} {dates} {usage.join(" ")}{if first <= board.today { " now" } else { "" }}"
}

fn expected_plan(board: Board) -> List<Text> {
  var lines = List<Text>()
  for at in 0..board.backlog.calendar.periods.size {
    if day(14 * at + 13) < board.today { continue }
    lines.push(expected_cut_line(board, at))
    for each in board.plan.placements {
      if each.slot == :period(at) { lines.push("#{each.item.id}") }
    }
  }

  lines
    + numbered("Not in any period", board, ranks_where(board, each => each.slot is not :period(_)))
}

fn expected_promises(board: Board) -> List<Text> {
  slipped = promises.slipped(board)
  promised = ranks_where(board, each => each.item.promise is not none)
  numbered("Slipped", board, slipped)
    + numbered("On track", board, promised.filter(rank => not slipped.has(rank)))
}

fn expected_changes(before: Board, after: Board, carried: [Size]) -> List<Text> {
  change = impact.compare(before, after, "", [])
  numbered("Promises broken", after, change.slipped)
    + numbered("Pushed out", after, change.later)
    + numbered("Carried along", after, carried)
    + numbered("Sooner", after, change.sooner)
    + numbered("Promises mended", after, change.recovered)
}

// A key that's pressed after going down so many lines, or a wait of so many days.
type Action = press(u8, Keys) | wait(u8)

// The proofs end at the Board and the Impact. This covers the rest of the way to the screen.
test "whatever is pressed, the tabs draw the plan and what the latest change did to it" (
  actions: List<Action>,
) {
  var screen = open(shop_with_promises()), today = 0
  var current = Board.new(saved(), monday), previous = Board.new(saved(), monday)
  for action in actions.first_items(12) {
    if action is :press(lines, keys) {
      _ = screen.press(down.repeat(lines % 8) + keys.text)
      if screen.app.mode is :editing(_) { _ = screen.press(escape) }
    } else if action is :wait(days) {
      today += days % 15
      screen.app.set_today(day(today))
    }

    latest = Board.new(saved(), day(today))
    if latest != current { previous = replace(edit current, latest) }
    (before, after) = if screen.app.mode is :moving(move, _) {
      (draft, carried) = move.outcome()
      shown = screen.app.impact.carried.map(rank => screen.app.board.plan.placements[rank].item)
      expect shown == carried.filter(item => item.finished_on is none)
      (current, Board.new(draft, day(today)))
    } else {
      (previous, current)
    }

    expect outline(screen.app, plan_tab) == expected_plan(after)
    expect outline(screen.app, promises_tab) == expected_promises(after)
    expect outline(screen.app, changes_tab)
      == expected_changes(before, after, screen.app.impact.carried)
  }
}
