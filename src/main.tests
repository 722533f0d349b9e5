// These tests run the real main on a fake terminal. Time is simulated, so waiting takes no time.
import sockets { FakeSignals }
import system { FakeDisk, FakeEnv, FakeLog, FakeStdin, FakeStdout }
import unix { FakeTerminal }

fn disk_with_logs() -> FakeDisk {
  var disk = FakeDisk.new()
  for (name, rows) in [
    ("plant.csv", "2026-08-04 02:00,made,40\n"),
    ("sales.csv", "2026-08-04 05:00,requested,7\n2026-08-04 05:10,collected,7\n"),
    ("typo.csv", "2026-08-04 02:00,made,4O\n"),
    ("empty.csv", ""),
  ] {
    disk.files[name] = copy "time,event,blocks\n{rows}".bytes
  }

  disk
}

with Env = FakeEnv { vars: Map(), arguments: ["sales.csv", "plant.csv"] },
  Fs, Disk, FileInfo = disk_with_logs(),
  Log = FakeLog.new(),
  Signals = FakeSignals.new(),
  Stdin = FakeStdin { input: [], stays_open: true },
  Stdout, Console = FakeStdout.new(),
  Terminal = FakeTerminal.new()

test "the logs are merged, q quits, and the terminal is put back" {
  // If the q were lost, the program would rightly keep running.
  run_as_written()
  Stdin.after(2s, "q")
  expect main() == 0 and Terminal.mode is :normal
  expect Stdout.out.contains("Stock 33")
}

test "of two logs that overlap, the one that's named later is flagged" {
  run_as_written()
  Fs.files["copy.csv"] = copy Fs.files["plant.csv"]
  Env.arguments = ["plant.csv", "copy.csv"]
  Stdin.after(2s, "q")
  expect main() == 0 and Stdout.out.contains("Stock 80")
  expect Stdout.out.contains("1 row repeats an earlier file (copy.csv, line 2)")
}

test "Ctrl-C isn't a success" {
  run_as_written()
  Stdin.after(1s, "\x03")
  expect main() == 130
}

test "the terminal is put back after SIGTERM" {
  run_as_written()  // If the signal were lost, the program would rightly keep running.
  Signals.after(1s, :term)
  _ = main()
  expect Terminal.mode is :normal and Signals.exit_signal == :term
}

test "it says so if there's no terminal" {
  Terminal.attached = false
  expect main() == 1 and Log.lines.any(line => line.contains("can't use the terminal"))
}

test "logs that can't be trusted are refused before the screen opens" {
  (files, message) = each(
    ("plant.csv typo.csv", "typo.csv, line 2: blocks should be a whole number"),
    ("plant.csv lost.csv", "lost.csv: no such file"),
    ("plant.csv ./plant.csv", "./plant.csv is named twice"),
    ("empty.csv", "the logs have no rows"),
  )

  Env.arguments = files.words().map(file => "{file}")
  expect main() == 1 and Stdout.out.is_empty()
  expect Log.lines.any(line => line.contains(message))
}

test "a date that's month first, doesn't exist or has a short year is refused with its line" {
  date = each("08/13/2026", "31/06/2026", "04/08/26")
  Fs.files["plant.csv"] =
    copy "time,event,blocks\n04/08/2026 02:00,made,20\n{date} 02:00,made,20\n".bytes
  expect main() == 1 and Stdout.out.is_empty()
  expect Log.lines.any(line => line.contains("plant.csv, line 3: time should be"))
}

test "two columns whose names differ only in case are refused" {
  Fs.files["a.csv"] = copy "time,event,blocks,Blocks\n".bytes
  Env.arguments = ["a.csv"]
  expect main() == 1 and Stdout.out.is_empty()
  expect Log.lines.any(line => line.contains("a.csv, line 1: two columns have the same name"))
}

test "a mistyped row under a ditto mark is refused" {
  (second, third) = each(
    (`made,30,,"`, `2026-08-03 04.00,made,30,,"`),
    (`made,30,,"`, `2026-08-03 04:00,mde,30,,"`),
    (`made,30,,"`, `4:00 PM mde 30,,"`),
    (`made,30,",x`, `2026-08-03 04.00,made,30,",x`),
  )

  text = """
    time,event,blocks,crew,note
    2026-08-03 02:00,made,30,,big machine
    2026-08-03 03:00,{second}
    {third}
    """
  Fs.files["a.csv"] = copy text.bytes
  Env.arguments = ["a.csv"]
  Stdin.after(1s, "q")
  expect main() == 1 and Stdout.out.is_empty()
  expect Log.lines.any(
    line => line.contains(`a.csv, line 3: a quote mark (") joins this row to the ones below it`)
  )
}

test "it asks for a log if there's none" {
  Env.arguments = []
  expect main() == 2
}

test "the demo needs no files" {
  run_as_written()
  Env.arguments = ["--demo"]
  Stdin.after(1s, "q")
  expect main() == 0 and Stdout.out.contains("1 Jul – 30 Sep 2026")
}

test "--checked takes either form of date" {
  run_as_written()
  Fs.files["sales.csv"] = copy "time,event,blocks\n2026-08-04 23:59,collected,7\n".bytes
  Env.arguments += ["--checked", each("2026-08-04", "04/08/2026", "4/8/2026")]
  Stdin.after(1s, "q")
  expect main() == 0 and Stdout.out.contains("Stock 33")
  expect not Stdout.out.contains("press f") and not Stdout.out.contains("No request")
}

test "--checked goes with the demo, whose negative stock stays" {
  run_as_written()
  Env.arguments = ["--demo", "--checked", each("0000-01-01", "31/12/9999")]
  Stdin.after(1s, "q")
  expect main() == 0 and Stdout.out.contains("Negative stock: press f")
}

test "--checked refuses anything but a date, and quotes it, before the screen opens" {
  date = each("2026-02-30", "08/13/2026", "yesterday", "2026-08-04 06:00", "4/8/26", "-x", "")
  Env.arguments += ["--checked", date]
  expect main() == 2 and Stdout.out.is_empty()
  expect Log.lines.any(line => line.contains("and not \"{date}\""))
}

test "--help has --checked" {
  Env.arguments = ["--help"]

  // In main, printing the help would end the test.
  _ = cli.read<Options>("icehouse", prints_help: false) catch e { expect cli.report(e) == 0 }
  expect Stdout.out.contains("--checked DATE")
}
