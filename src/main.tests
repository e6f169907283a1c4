// These tests run the real main on a fake terminal. Time is simulated, so waiting takes no time.
import clock { FakeClock }
import sockets { FakeSignals }
import system { FakeDisk, FakeEnv, FakeLog, FakeStdin, FakeStdout }
import tasks
import unix { FakeTerminal }
import extra/tui
import ./item { Item, Promise }
import ./samples { example, shop, shop_with_promises, squeeze }

with Env = FakeEnv { vars: Map(), arguments: ["backlog.json"] },
  Fs, Disk, FileInfo = FakeDisk.new(),
  Log = FakeLog.new(),
  Signals = FakeSignals.new(),
  Stdin = FakeStdin { input: [], stays_open: true },
  Stdout, Console = FakeStdout.new(),
  Terminal = FakeTerminal.new()

test "q quits, and the terminal is put back" {
  // If the q were lost, the program would rightly keep running.
  run_as_written()
  Fs.files["backlog.json"] =
    copy `{"start": "2027-01-04", "items": [{"id": 1, "title": "Sign-in"}]}`.bytes
  Stdin.after(2s, "q")
  expect main() == 0 and Terminal.mode is :normal
  expect Stdout.out.contains("Sign-in")
}

test "Ctrl-C isn't a success" {
  run_as_written()
  Stdin.after(1s, "\x03")
  expect main() == 130
}

test "the terminal is put back after SIGTERM" {
  run_as_written()  // If the signal were lost, the program would rightly keep running.
  Signals.after(1s, :term)
  _ = main()
  expect Terminal.mode is :normal and Signals.exit_signal == :term
}

test "it says so if there's no terminal" {
  Terminal.attached = false
  expect main() == 1 and Log.lines.any(line => line.contains("can't use the terminal"))
}

test "a file that isn't a backlog is left alone" {
  Fs.files["backlog.json"] = copy "shopping list".bytes
  Stdin.after(1s, "q")
  expect main() == 1 and Fs.files["backlog.json"] == "shopping list"
  expect Log.lines.any(line => line.contains("can't read the backlog"))
}

test "--print needs no terminal, but does need the file" {
  Terminal.attached = false
  Env.arguments = ["backlog.json", "--print", "--today", "2027-01-18"]
  expect main() == 1 and Log.lines.any(line => line.contains("no such backlog"))

  Fs.files["backlog.json"] = store.encode(shop_with_promises()).into_bytes()
  expect main() == 0 and Stdout.out.contains("Promised to Acme by 17 Jan 2027, but 12 days late.")
}

// The example, with a `deleted_work` of two entries for 5 Jan, each of so many build days.
fn with_deleted_work(days: Str) -> List<u8> {
  entry = `{"day": "2027-01-05", "days": {"building": ` + days + "}}"
  example.replace(`"items"`, `"deleted_work": [` + entry + ", " + entry + `], "items"`)
}

test "deleted items' days in a file are all charged, even two for one day" {
  Fs.files["backlog.json"] = with_deleted_work("2")
  Env.arguments = ["backlog.json", "--print", "--today", "2027-01-06"]
  expect main() == 0
  expect Stdout.out.contains("""
    (Design 2/5, Build 14/18, Test 4.5/9)
      1. #1 Faster checkout (2, 8, 3)
      3. #3 Fix rounding on invoices (0, 2, 1.5)

    """)
}

test "a file with negative days in deleted_work is refused, and left alone" {
  Fs.files["backlog.json"] = with_deleted_work("-1")
  Env.arguments = ["backlog.json", "--print"]
  expect main() == 1 and Fs.files["backlog.json"] == with_deleted_work("-1")
  expect Log.lines.any(line => line.contains("can't be negative"))
}

test "the plan moves on when a period ends while the program is open" {
  run_as_written()
  set_time_limit(120s)
  start = time.date(Clock.now()).plus_days(-13) else panic("that's no date")
  var backlog = shop_with_promises()
  backlog.set_period(0, start, backlog.calendar.periods[0].days)
  Fs.files["backlog.json"] = store.encode(backlog).into_bytes()
  Stdin.after(25h, "q")
  expect main() == 0 and Stdout.out.contains("P1→P2")
}

test "an item that's finished just after the machine wakes is dated that day"
    with Clock = FakeClock.new() {
  run_as_written()
  Fs.files["backlog.json"] = store.encode(shop()).into_bytes()
  Clock.jump_after(5s, 72h)
  Stdin.after(10s, "2xq")
  expect main() == 0
  expect store.decode(Fs.files["backlog.json"]).items[0].finished_on == time.date(Clock.now())
}

test "however and whenever the date changes, the next key acts on the new one"
    with Clock = FakeClock.new() {
  run_as_written()
  Fs.files["backlog.json"] = store.encode(shop()).into_bytes()

  // The date changes while the list is shown, or during a move, a search or a form. The move may
  // have been canceled by then, so its key is one that's harmless in the list.
  (opening, closing) = each(("2", ""), ("2 ", "\x1b[A"), ("2/#1", "\r"), ("2\r", "\r"))
  Stdin.after(1s, opening)
  Clock.jump_after(5s, each(-24h, 24h, 24h * 14))
  Stdin.after(each(6s, 70s), closing + "xq")
  expect main() == 0
  expect store.decode(Fs.files["backlog.json"]).items[0].finished_on == time.date(Clock.now())
}

test "a key that was meant for a period that has just ended isn't used on another"
    with Clock = FakeClock.new() {
  run_as_written()
  var backlog = shop()
  backlog.set_period(0, time.date(Clock.now()), backlog.calendar.periods[0].days)
  Fs.files["backlog.json"] = store.encode(backlog).into_bytes()
  Clock.jump_after(5s, 24h * 28)
  Stdin.after(10s, "dq")
  expect main() == 0 and store.decode(Fs.files["backlog.json"]) == backlog
}

// What the terminal shows now.
fn screen() -> Text {
  var pane = tui.Pane.new(80, 24, 0)
  _ = pane.push(Stdout.out)
  squeeze(pane.frame(0).text())
}

// Five seconds before the end of 6 Jan 2027.
const before_midnight = 1_799_279_995_000

test "a preview that's open at midnight is canceled by the next key, or within a minute"
    with Clock = FakeClock { ms: before_midnight } {
  run_as_written()
  var backlog = store.decode(example)
  backlog.set_period(0, Date { year: 2026, month: 12, day: 24 }, backlog.calendar.periods[0].days)
  promise = Promise { by: Date { year: 2027, month: 1, day: 6 }, to: "Contoso" }
  _ = backlog.update(Item { ..backlog.items[8], promise })
  Fs.files["backlog.json"] = store.encode(backlog).into_bytes()

  (key, wait) = each(("\r", 3s), (" ", 3s), ("s", 3s), ("\x1b[A", 3s), ("", 60s))
  Stdin.after(1s, "/#9\rsss")
  Stdin.after(6s, key)
  Stdin.after(70s, "3")
  Stdin.after(80s, "\x03")
  _ = tasks.all(main, () => {
    _ = tasks.sleep(4s)
    expect screen().contains("In P1, ready by 6 Jan 2027.")

    _ = tasks.sleep(1s + wait)
    text = screen()
    expect text.contains("A new day began. Pick #9 up again.")
    expect text.contains("Period\nP2 7 Jan – 20 Jan 2027 4/5 15/18 7/8 now")
    expect text.contains("1 #1 Faster checkout 2 8 3 P1→P2 SLIPPED")
    expect text.contains("2 #2 Saved payment cards 2 7 4 P1→P2")
    expect not text.contains("Moving #9") and not text.contains("Item #9")

    _ = tasks.sleep(70s - wait)
    expect screen().contains("4 slipped") and not screen().contains("On track")
  })

  expect Fs.files["backlog.json"] == store.encode(backlog)
}

test "Ctrl-C still quits a preview that's open at midnight"
    with Clock = FakeClock { ms: before_midnight } {
  run_as_written()
  Fs.files["backlog.json"] = copy example
  Stdin.after(1s, "2 ")
  Stdin.after(6s, "\x03")
  Stdin.after(7s, "q")
  expect main() == 130
}
