// A Session runs the view with no terminal.
import ./backlog { Backlog }
import ./samples { day, monday, shop }

const down = "\x1b[B"

type Screen { app: App, session: ui.Session }

fn open(backlog: Backlog) -> Screen {
  Screen { app: App.new(backlog, monday), session: ui.Session.new((80, 24)) }
}

// Types the keys, and returns the screen's lines with runs of spaces and rules shortened.
fn Screen.press(edit self, keys: Str) -> Text {
  @session.send_keys(keys, uses_alt: false)
  frame = @session.render((edit provider) => with ui.View = edit provider { show(edit @app) })
  frame.text().lines().map(line => line.replace("━", "").words().list().join(" ")).join("\n")
}

test "the plan shows each period's days and items between cut lines" {
  var screen = open(shop())
  expect screen.press("").contains("""
    Rank Item Design Build Test Period
    P1 4 Jan – 17 Jan 2027 3/4 10/10 4/5 now
    1 #1 Checkout 2 5 2 P1
    2 #2 Gift cards 1 5 2 P1
    P2 18 Jan – 31 Jan 2027 2/4 10/10 4/5
    3 #3 Search 2 8 3 P2
    4 #4 Audit log · 2 1 P2
    P3 1 Feb – 14 Feb 2027 1/4 3/10 0.5/5
    5 #5 Export 1 3 0.5 P3
    Not in any period
    6 #6 Rewrite 3 40 5 TOO LARGE
    """)
}

test "the selected item is explained, and stays selected in another tab" {
  var screen = open(shop())
  expect screen.press(down.repeat(7)).contains("#5 Export · needs #4\nIn P3, ready by 14 Feb 2027.")
  expect screen.press("2" + down).contains("#6 Rewrite\nToo large for any coming period.")
}

test "when a period ends, its work flows into the next" {
  var screen = open(shop())
  screen.app.set_today(day(14))
  text = screen.press("")
  expect text.contains("1 #1 Checkout 2 5 2 P2") and not text.contains("P1")
}
