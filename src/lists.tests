// Where these compare the lists with the slow model, `words` has the text that's expected.
import ./clock { day, hour }
import ./helpers {
  LongLog, collected, crowded_entries, discarded, long_entries, made, requested, season_of,
  short_morning,
}
import ./log { Entry }
import ./model
import ./screens { Screen, up }
import ./words

test "the lists have every shortage and every order, and Enter goes to one" {
  screen = Screen(season_of(short_morning))
  expect screen.after("s").contains("Tue 4 Aug 05:00 2h 00m 9 3h 00m Tue 4 Aug 04:30 20")
  expect screen.after("go").contains("Kofi Tue 4 Aug 06:00 5/5 1h 30m 1h 00m 30m")
  expect screen.after("o{up}\r").contains("Tue 4 Aug 05:00 Stock 6")
  expect screen.after("o{up}\x1b").contains("Tue 4 Aug 07:30 Stock 21")
}

test "every cell of every list is the model's" (rows: LongLog) {
  set_time_limit(120s)
  uncanceled = long_entries(rows).map(entry => Entry {
    ..entry,
    kind: if entry.kind is :canceled { :collected } else { entry.kind },
  })

  entries = each(long_entries(rows), crowded_entries(rows), uncanceled)
  house = model.run(entries)

  // One more column leaves room for all of "doubtful", even beside a hundred days of lost time.
  expect Screen(Season.new(entries), (81, 24)).listed("s")
    == house.shortages.map(each => words.shortage(each))
  screen = Screen(Season.new(entries))
  expect screen.listed("o") == house.crews().map(crew => words.order(house, crew))
  expect screen.listed("f") == words.flags(house).map(flag => flag.in_list())
  expect screen.listed("d") == words.days(house)
}

test "ten days of lost time aren't cut off" {
  entries = [requested(0, 1), requested(0, 1), requested(0, 1), made(3 * day + 12 * hour, 0)]
  expect Screen(Season.new(entries)).listed("s")
    == ["Thu 1 Jan 00:00 not over 3 10d 12h 00m no fall"]
}

test "a large order that waits for weeks has its figures in full" {
  entries = [
    made(0, 12_000),
    discarded(1, 1),
    requested(10 * day, 13_000, "Ama"),
    collected(10 * day, 10_000),
    made(20 * day + 10 * hour, 2_000),
  ]

  screen = Screen(Season.new(entries))
  expect screen.listed("o") == ["Ama Sun 11 Jan 00:00 10000/13000 10d 10h 00m 10d 10h 00m 0m"]
  expect screen.listed("s")
    == ["Sun 11 Jan 00:00 10d 10h 00m 1,001 10d 10h 00m Thu 1 Jan 00:01 12,000"]
}

test "a shortage of months keeps its figures, even if it has to cut its last word" {
  entries = [
    made(0, 12_000),
    requested(10 * day, 13_000),
    requested(10 * day, 10),
    collected(10 * day, 12_100),
    made(132 * day, 2_000),
  ]

  expect Screen(Season.new(entries)).listed("s")
    == ["Sun 11 Jan 00:00 122d 0h 00m 910 244d 0h 00m Sun 11 Jan 00:00 12,000 doub…"]
}

test "a flag's line number isn't cut off" {
  row = Entry { ..discarded(0, 5), file: "august-sales.csv", line: 1234 }
  expect Screen(Season.new([row, made(day, 5)])).listed("f")[0].contains("1234")
}

test "each flag keeps its line number, whatever its file is called" (rows: LongLog, length: u8) {
  entries = long_entries(rows)
    .map(entry => Entry { ..entry, file: "x".repeat(length), line: 1_000 + entry.line })
  flags = words.flags(model.run(entries))
  shown = Screen(Season.new(entries)).listed("f")
  expect shown.size == flags.size
  for index, flag in flags { expect shown[index].contains("{flag.row.line}") }
}
