// icehouse [--checked DATE] LOG...
//
// Loads an ice house's logs, and shows them on the terminal until the user quits.
import cli
import io
import screen_io { ScreenIo }
import system
import terminal
import extra/term_ui as ui
import ./app { App }
import ./clock
import ./demo
import ./log { Entry }
import ./season { Season }
import ./view

// Draws the ice made and taken at an ice house. Each LOG is a CSV file with the columns time, event
// (made, requested, collected, discarded or canceled), blocks and, if you like, crew.
data Options {
  logs: List<cli.File>,
  demo: Bool,  // show a made-up season
  // leave out flags to the end of this day, but not negative stocks, repeats or waits that hadn't
  // ended by then
  checked: cli.AnyText?,
} where demo == logs.is_empty(), "name one or more logs, or else pass --demo"

Options is cli.Cli { logs as "LOG", checked as "--checked DATE" }

// How long the program has to finish after a signal such as SIGTERM.
const time_to_stop = 5s

type LoadFailure { message: Text }

// std/cli could read the date itself, but its messages never quote a value.
fn Options.checked_day(self) -> clock.Minute? {
  text = try @checked?.text()
  clock.parse_date(text) else {
    problem = "--checked should be a date such as 2026-08-04 or 4/8/2026, and not \"{text}\""
    fail cli.invalid("icehouse", system.unquoted_line(problem))
  }
}

fn read_log(file: cli.File) -> List<Entry> {
  text = io.read_text(file.path()) catch e { fail LoadFailure { message: "{e.unquoted()}" } }
  log.parse(file.text(), text) catch bad {
    fail LoadFailure { message: "{file.text()}, line {bad.line}: {bad.problem}" }
  }
}

fn read_logs(files: [cli.File]) -> List<Entry> {
  var entries = List<Entry>()
  for index, file in files {
    entries.append(read_log(file))
    for earlier in files[..index] {
      is_repeated = io.is_same_file(earlier.path(), file.path()) catch e {
        fail LoadFailure { message: "{e.unquoted()}" }
      }

      if is_repeated {
        fail LoadFailure {
          message: "{file.text()} is named twice, so its blocks would count twice",
        }
      }
    }
  }

  if entries.is_empty() { fail LoadFailure { message: "the logs have no rows" } }
  entries
}

// Takes over the terminal, runs the view until it ends, and then puts the terminal back.
fn run_on_screen(season: Season) -> ui.Ending {
  var app = App.new(season)

  // With the mouse off, the terminal can still select the numbers for copying.
  options = ui.Options { uses_mouse: false }
  (ending, received) = terminal.full_screen(time_to_stop, screen => with ScreenIo = screen.io() {
    ui.run(edit app, options, (edit draft, edit provider) => with ui.View = edit provider {
      view.show(edit draft, season)
    })
  })

  // If a signal stopped the program, it exits by that signal once main has returned.
  if received is some(signal) { Signals.exit_with_signal(signal) }
  ending
}

fn main() -> u8 {
  options = cli.read<Options>("icehouse") catch e { return cli.report(e) }
  checked_day = options.checked_day() catch e { return cli.report(e) }
  entries = (if options.demo { demo.entries() } else { read_logs(options.logs) }) catch failure {
    return io.report(1, "icehouse: {system.unquoted_line(failure.message)}")
  }

  ending = run_on_screen(Season.new(entries, checked_day)) catch e {
    return io.report(1, "icehouse: can't use the terminal: {e}")
  }

  match ending {
    :quit => 0
    :interrupted => 130  // as a shell reports Ctrl-C
  }
}
