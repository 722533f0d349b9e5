import ../flags { Problem }
import ../helpers {
  LongLog, canceled, flags_of, flags_of_model, made, overlapping_entries, requested, season_of,
}
import ../log { Entry }
import ../model
import ../screens { Screen }
import ../season { Season }
import ../words

// The flags of these files, named in this order, as each one's file, line and problem.
fn flags_in_files(files: [List<Entry>]) -> List<(Text, Int, Problem)> {
  var entries = List<Entry>()
  for number, rows in files {
    for index, row in rows {
      entries.push(Entry { ..row, file: "{number + 1}", line: index + 2 })
    }
  }

  flags_of(entries).map(((entry, problem)) => (entry.file, Int(entry.line), problem))
}

test "a file's repeats are flagged once, on the earliest, and the first written in a tie" {
  first = [made(1, 5), made(1, 6), made(2, 7)]
  second = [made(2, 7), made(1, 6), made(1, 5), made(1, 5), made(0, 5)]
  expect flags_in_files([first, second, [made(0, 5)]])
    == [("3", 2, :repeats(1)), ("2", 3, :repeats(4))]
}

test "a canceled row repeats like any other" {
  expect flags_in_files([[requested(0, 9, "Ama"), canceled(1, 2, "Ama")], [canceled(1, 2, "AMA")]])
    == [("2", 2, :repeats(1))]
}

test "a row only repeats if all but the case of its name is the same" {
  row = requested(1, 5, "Ɛsi")
  expect flags_in_files([[row], [requested(1, 5, "ɛSI")]]) == [("2", 2, :repeats(1))]

  others = [
    requested(2, 5, "Ɛsi"),
    requested(1, 6, "Ɛsi"),
    requested(1, 5),
    Entry { ..row, kind: :made },
  ]
  expect flags_in_files([[row, row], others]).is_empty()
}

test "when files overlap, the flags are still the model's" (rows: LongLog) {
  entries = overlapping_entries(rows)
  expect flags_of(entries) == flags_of_model(entries)
}

test "rows that repeat an earlier file are flagged and still count, but not within one file" {
  first = """
    time,event,blocks,crew
    2026-08-03 02:00,made,20,
    2026-08-03 05:00,requested,10,Ama
    2026-08-03 05:10,collected,10,Ama
    """
  second = "{first.replace("Ama", "AMA")}\n2026-08-04 02:00,made,20,"
  screen = Screen(Season.new(log.parse("a.csv", first) + log.parse("b.csv", second)))
  at_end = screen.lines()
  expect at_end[0].ends_with(" 1 flag: press f")
  expect at_end.has("60 made = 20 collected + 0 discarded + 40 in stock")
  expect screen.after("f\r").lines().has("3 rows repeat an earlier file (b.csv, line 2)")

  expect Screen(season_of(first + second.trim_prefix("time,event,blocks,crew")))
    .listed("f")
    .is_empty()
}

test "repeats are listed among the other flags, and change no wait" (rows: LongLog) {
  entries = overlapping_entries(rows)
  screen = Screen(Season.new(entries))
  expect screen.listed("f") == words.flags(model.run(entries)).map(flag => flag.in_list())

  in_one_file = entries.map(entry => Entry { ..entry, file: "log" })
  expect screen.listed("o") == Screen(Season.new(in_one_file)).listed("o")
}
