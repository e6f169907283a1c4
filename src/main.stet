// cutlines FILE
//
// Shows a ranked backlog, poured into two-week periods, and saves each change in FILE.
import cli
import io
import screen_io { ScreenIo }
import system
import terminal
import time { Date }
import zone { Zone }
import extra/term_ui as ui
import ./app { App }
import ./report
import ./store
import ./view

// The only way that a file is written is by a save that first checks for someone else's change.
claim never uses files except [files.read, store.File.save]

// Plans a ranked backlog into two-week periods.
data Options {
  file: cli.File,
  today: Date?,  // plan as if it were this day, such as 2027-01-06
  print: Bool,   // print the plan and the promises that slipped, and exit
}

Options is cli.Cli { file as "FILE", today as "--today DATE" }

// How long the program has to finish after a signal such as SIGTERM.
const time_to_stop = 5s

// Where today's date comes from.
type Today = fixed(Date) | by_clock(Zone)

fn Today.date(self) -> Date {
  match self {
    :fixed(date) => date
    :by_clock(local) => local.to_local(Clock.now()).date
  }
}

// Takes over the terminal, runs the view until it ends, and then puts the terminal back.
fn run_on_screen(edit app: App, today: Today) -> ui.Ending {
  (ending, received) = terminal.full_screen(time_to_stop, screen => with ScreenIo = screen.io() {
    ui.run(edit app, (edit draft, edit provider) => with ui.View = edit provider {
      // The timer alone would be late after the machine has slept.
      if ui.every("date", 1m) { draft.set_today(today.date()) }
      ui.intercept_keys(event => {
        not draft.prepare_for_key(today.date()) and event is not :key(:char('c'), :ctrl)
      })

      view.show(edit draft)
    })
  })

  // If a signal stopped the program, it exits by that signal once main has returned.
  if received is some(signal) { Signals.exit_with_signal(signal) }
  ending
}

pub fn main() -> u8 {
  options = cli.read<Options>("cutlines") catch e { return cli.report(e) }
  today: Today = if options.today is some(date) {
    :fixed(date)
  } else {
    :by_clock(zone.local(system.time_zone()) catch e { return io.report(2, "cutlines: {e}") })
  }

  var app = App.open(store.File.new(options.file.path()), today.date()) catch e {
    return io.report(1, "cutlines: can't read the backlog: {system.unquoted_line(e.reason)}")
  }

  if options.print {
    if not app.file.was_found() { return io.report(1, "cutlines: there's no such backlog") }
    Console.print(report.text(app.board.value))
    return 0
  }

  ending = run_on_screen(edit app, today) catch e {
    return io.report(1, "cutlines: can't use the terminal: {e}")
  }

  match ending {
    :quit => 0
    :interrupted => 130  // as a shell reports Ctrl-C
  }
}
