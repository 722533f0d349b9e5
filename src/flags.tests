import ./helpers {
  LongLog, LongTime, flags_of, flags_of_model, long_entries, season_of, short_morning,
}
import ./model
import ./screens { Screen, down }
import ./season { Season }
import ./words

test "with crews named, each flag and its row are the model's" (rows: LongLog) {
  entries = long_entries(rows)
  expect flags_of(entries) == flags_of_model(entries)
}

test "Enter on the second flag of a minute shows that flag" {
  overdrawn = "{short_morning}\n2026-08-04 09:00,discarded,25,\n2026-08-04 09:00,collected,1,"
  expect Screen(season_of(overdrawn))
    .after("f{down}\r")
    .contains("No request for 1 block collected (log.csv, line 13)")
}

test "Enter on any flag shows it, until the cursor leaves its minute" (rows: LongLog, choice: u8) {
  entries = long_entries(rows)
  flags = words.flags(model.run(entries))
  if flags.is_empty() { return }
  row = choice % flags.size
  (minute, text) = (flags[row].row.time, flags[row].in_readout())

  var screen = Screen(Season.new(entries), (120, 43))
  expect screen.press("f{down.repeat(row)}\r").lines().has(text)
  expect screen.app.window.cursor == minute

  at_start = screen.press("g").lines()
  if screen.app.window.cursor != minute { expect not at_start.has(text) }
}

test "the title bar has the list's count, and says if a stock is negative" (
  rows: LongLog,
  checked: LongTime?,
) {
  checked_day = checked.map(time => clock.start_of_day(time.minute()))
  var screen = Screen(Season.new(long_entries(rows), checked_day))
  bar = screen.press(each("", "5")).lines()[0]
  list = screen.after("f")
  count = list.strip_prefix("Flags (")?.cut(')').0 else "0"
  expect match (list.contains("at worst"), count) {
    (_, "0") => not bar.contains("flag") and not bar.contains("Negative")
    (true, "1") => bar.ends_with(" Negative stock: press f")
    (true, _) => bar.ends_with(" Negative stock, {count} flags: f")
    (false, "1") => bar.ends_with(" 1 flag: press f")
    (false, _) => bar.ends_with(" {count} flags: press f")
  }
}
