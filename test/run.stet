// Types into the built program, PROGRAM, on a terminal of its own, and checks what it draws.
//
// Whole screens are tested with a ui.Session, in src/.
import exec
import io
import net
import tasks
import time
import extra/tui

// Plays the program's output on `screen`, which is a terminal emulator, until that shows `text`.
fn wait_for(terminal: net.Conn, edit screen: tui.Pane, text: Str) {
  while not screen.frame(0).text().contains(text) {
    output = tasks.limit_waits(10s, () => terminal.next()) catch _ { none }
    _ = screen.push(output else panic("it didn't show {text}, but {screen.frame(0).text()}"))
  }
}

// Each step is some keys to type, and the text that they should bring up.
fn browse(log: Str, steps: [(Str, Str)], checked: Str? = none) {
  program = Env.get("PROGRAM") else panic("PROGRAM isn't set")
  options = exec.Start {
    input: :terminal,
    output: :terminal,
    rows: 24,
    columns: 80,
    input_permit: exec.any_input(),
  }

  io.save("log.csv", "time,event,blocks\n{log}")
  started = if checked is some(date) {
    exec.start("{program} log.csv --checked {exec.any_argument(date)}", options)
  } else {
    exec.start("{program} log.csv", options)
  }

  :started(child) = started else panic("it didn't start")
  terminal = Exec.stream(child, :input) else panic("it has no terminal")
  var screen = tui.Pane.new(80, 24, 0)
  for (keys, expected) in steps {
    terminal.add(keys.bytes)
    wait_for(terminal, edit screen, expected)
  }

  terminal.add("q".bytes)

  // Read to the end, since it can't end while the terminal's buffer is full.
  while tasks.limit_waits(10s, () => terminal.next()) is not none {}
  if not exec.wait_for_end(child) is :exited(0) { panic("it didn't end cleanly") }
}

// A row a minute for 200,000 minutes. Nothing is collected, so every wait runs to the end, which is
// the most work that a log of this size can make.
fn endless_queue() -> Text {
  var log = ""
  for minute in 0..200_000 {
    moment = Moment.from_ms(minute * 60_000)
    log.add(
      "{time.date(moment)} {time.time_of_day(moment)},{if minute % 2 == 0 { "requested,5" } else { "made,4" }}\n"
    )
  }

  log
}

// 100,000 crews line up, and then give up from the back, one a minute. So every one of them leaves
// from behind all the others.
fn everyone_gives_up() -> Text {
  var log = "1970-01-01 00:00,made,7\n"
  for minute in 0..200_000 {
    moment = Moment.from_ms(minute * 60_000)
    event = if minute < 100_000 { "requested" } else { "canceled" }
    log.add("{time.date(moment)} {time.time_of_day(moment)},{event},5\n")
  }

  log
}

fn main() {
  browse("2026-08-04 02:00,made,40\n2026-08-04 05:00,discarded,7\n", [
    ("", "Stock 33"),
    ("g", "Stock 40"),
  ])
  browse(endless_queue(), [
    ("", "Stock 400,000"),
    ("o", "Orders (100,000)"),
    ("f", "Flags (99,520)"),
    ("s", "not over"),
    ("\r", "Stock 0"),
    ("d", "Days (139)"),
  ])

  browse(endless_queue(), [("", "99,520 flags: press f")], checked: "31/1/1970")

  // The first 99,520 crews wait 16 hours or more, and the first 70,400 are still there in April.
  browse(
    everyone_gives_up(),
    steps: [
      ("", "70,400 flags: press f"),
      ("f", "Flags (70,400), 29,120 checked"),
      ("\r", "Thu 1 Jan 00:00  Stock 7"),
    ],
    checked: "31/3/1970",
  )
  browse(everyone_gives_up(), [
    ("", "Nobody waiting"),
    ("o", "Canceled"),
    ("d", "500,000 499,995"),
    ("\r", "1279 waiting"),
  ])
}
