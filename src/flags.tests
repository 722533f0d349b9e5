import ./helpers {
  LongLog, LongTime, canceled, flags_of, flags_of_model, long_entries, made, overlapping_entries,
  requested, season_of, short_morning,
}
import ./model
import ./screens { Screen, down }
import ./season { Season }
import ./words

test "blocks that a crew had no order for can't be canceled, and are flagged" {
  expect flags_of([requested(1, 5, "Ama"), canceled(2, 8, "Ama"), canceled(2, 0, "Kofi")])
    == [(canceled(2, 8, "Ama"), :no_order(3))]
}

// The flags of these files, named in this order, as each one's file, line and problem.
fn flags_in_files(files: [List<Entry>]) -> List<(Text, Int, Problem)> {
  var entries = List<Entry>()
  for number, rows in files {
    for index, row in rows {
      entries.push(Entry { ..row, file: "{number + 1}", line: index + 2 })
    }
  }

  flags_of(entries).map(((entry, problem)) => (entry.file, Int(entry.line), problem))
}

test "a file's repeats are flagged once, on the earliest, and the first written in a tie" {
  first = [made(1, 5), made(1, 6), made(2, 7)]
  second = [made(2, 7), made(1, 6), made(1, 5), made(1, 5), made(0, 5)]
  expect flags_in_files([first, second, [made(0, 5)]])
    == [("3", 2, :repeats(1)), ("2", 3, :repeats(4))]
}

test "a canceled row repeats like any other" {
  expect flags_in_files([[requested(0, 9, "Ama"), canceled(1, 2, "Ama")], [canceled(1, 2, "AMA")]])
    == [("2", 2, :repeats(1))]
}

test "a row only repeats if all but the case of its name is the same" {
  row = requested(1, 5, "Ɛsi")
  expect flags_in_files([[row], [requested(1, 5, "ɛSI")]]) == [("2", 2, :repeats(1))]

  others = [
    requested(2, 5, "Ɛsi"),
    requested(1, 6, "Ɛsi"),
    requested(1, 5),
    Entry { ..row, kind: :made },
  ]
  expect flags_in_files([[row, row], others]).is_empty()
}

test "with crews named, each flag and its row are the model's" (rows: LongLog) {
  entries = long_entries(rows)
  expect flags_of(entries) == flags_of_model(entries)
}

test "when files overlap, the flags are still the model's" (rows: LongLog) {
  entries = overlapping_entries(rows)
  expect flags_of(entries) == flags_of_model(entries)
}

test "Enter on the second flag of a minute shows that flag" {
  overdrawn = "{short_morning}\n2026-08-04 09:00,discarded,25,\n2026-08-04 09:00,collected,1,"
  expect Screen(season_of(overdrawn))
    .after("f{down}\r")
    .contains("No request for 1 block collected (log.csv, line 13)")
}

test "Enter on any flag shows it, until the cursor leaves its minute" (rows: LongLog, choice: u8) {
  entries = long_entries(rows)
  flags = words.flags(model.run(entries))
  if flags.is_empty() { return }
  row = choice % flags.size
  (minute, text) = (flags[row].row.time, flags[row].in_readout())

  var screen = Screen(Season.new(entries), (120, 43))
  expect screen.press("f{down.repeat(row)}\r").lines().has(text)
  expect screen.app.window.cursor == minute

  at_start = screen.press("g").lines()
  if screen.app.window.cursor != minute { expect not at_start.has(text) }
}

test "the title bar has the list's count, and says if a stock is negative" (
  rows: LongLog,
  checked: LongTime?,
) {
  checked_day = checked.map(time => clock.start_of_day(time.minute()))
  var screen = Screen(Season.new(long_entries(rows), checked_day))
  bar = screen.press(each("", "5")).lines()[0]
  list = screen.after("f")
  count = list.strip_prefix("Flags (")?.cut(')').0 else "0"
  expect match (list.contains("at worst"), count) {
    (_, "0") => not bar.contains("flag") and not bar.contains("Negative")
    (true, "1") => bar.ends_with(" Negative stock: press f")
    (true, _) => bar.ends_with(" Negative stock, {count} flags: f")
    (false, "1") => bar.ends_with(" 1 flag: press f")
    (false, _) => bar.ends_with(" {count} flags: press f")
  }
}
