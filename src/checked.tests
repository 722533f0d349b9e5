import ./clock { hour }
import ./helpers {
  LongLog, LongTime, canceled, collected, flags_of, flags_of_model, left_an_empty_store,
  long_entries, made, minute_of, season_of, short_morning, with_rows,
}
import ./screens { Screen }

const five_flags = """
  time,event,blocks,crew
  2026-08-03 02:00,made,100,
  2026-08-03 05:00,collected,4,Yaw
  2026-08-04 05:00,requested,10,Ama
  2026-08-04 05:05,requested,10,Kofi
  2026-08-04 05:10,collected,10,Kofi
  2026-08-04 05:20,collected,10,Ama
  2026-08-04 23:59,canceled,3,Esi
  2026-08-05 00:00,collected,2,Yaw
  """

test "if no flag is on a checked day, the screens are as they were" {
  screen = Screen(season_of(five_flags, checked: "2026-08-02"))
  expect screen.text().contains("5 flags: press f")
  list = screen.after("f")
  expect list.starts_with("Flags (5)\n")
  expect list.lines()[2..23].filter_map(line => line.words().get(4)) == ["3", "6", "7", "8", "9"]

  (keys, text) = (each("", "f", "f\r"), each(five_flags, short_morning))
  expect Screen(season_of(text, checked: "2026-08-02")).after(keys)
    == Screen(season_of(text)).after(keys)
  expect Screen(season_of(short_morning, checked: "2026-08-05")).after(keys)
    == Screen(season_of(short_morning)).after(keys)
}

test "a checked flag is left out of the count, the list and the readout" {
  screen = Screen(season_of(five_flags, checked: "2026-08-03"))
  expect screen.text().contains("4 flags: press f")
  expect screen.after("f").starts_with("Flags (4), 1 checked\n")

  chosen = screen.after("f\r")
  expect chosen.contains("Tue 4 Aug 05:10 Stock 86")
  expect chosen.contains("Collected by Kofi, credited to Ama")

  monday = screen.after("g.")
  expect monday.contains("Mon 3 Aug 05:00 Stock 96") and not monday.contains("No request")
  expect Screen(season_of(five_flags)).after("g.").contains("No request")
}

test "a day is checked to its last minute, and no further" {
  screen = Screen(season_of(five_flags, checked: "4/8/2026"))
  expect screen.text().contains(" 1 flag: press f")
  expect screen.after("f").lines()[..4] == [
    "Flags (1), 4 checked",
    "When Line What to check",
    "Wed 5 Aug 00:00 9 No request for 2 blocks collected (log.csv)",
    "",
  ]
}

test "checking days leaves the other lists alone" {
  key = each("o", "d")
  screen = Screen(season_of(five_flags, checked: "4/8/2026"))
  expect screen.after(key) == Screen(season_of(five_flags)).after(key)
  expect screen.after("s").ends_with("There are no shortages.")
}

test "when every flag is checked, f gives the date, even if it's after the logs" {
  (date, day) = each(("2026-08-05", "Wed 5 Aug"), ("31/12/2026", "Thu 31 Dec"))
  screen = Screen(season_of(five_flags, checked: date))
  expect screen.text().starts_with("Ice Made and Taken 3 Aug – 5 Aug 2026\n")
  expect screen.after("f").ends_with("There are no flags after {day}.")
}

test "a flag for repeats stays on a checked day" {
  again = "time,event,blocks,crew\n2026-08-03 02:00,made,100,"
  entries = log.parse("log.csv", five_flags) + log.parse("b.csv", again)
  screen = Screen(Season.new(entries, minute_of("2026-08-05 00:00")))
  list = screen.after("f")
  expect list.starts_with("Flags (1), 5 checked\n")
  expect list.contains("1 row repeats an earlier file (b.csv)")
  expect screen.text().contains("200 made")
}

const overnight = """
  time,event,blocks,crew
  2026-08-03 02:00,made,20,
  2026-08-03 20:00,requested,10,Ama
  2026-08-04 06:00,made,10,
  """

test "an order that's still open keeps its flag, whatever day is checked" {
  screen = Screen(season_of(overnight, checked: each("2026-08-03", "2026-08-31")))
  expect screen.after("f").lines()[..3] == [
    "Flags (1)",
    "When Line What to check",
    "Mon 3 Aug 20:00 3 Ice there 8h or more. Did a crew leave? (log.csv)",
  ]
}

test "a long wait is checked with the day that it ended, and is still as long" {
  filled = "{overnight}\n2026-08-04 06:00,collected,10,Ama"
  screen = Screen(season_of(filled))
  expect screen.listed("f")
    == ["Mon 3 Aug 20:00 3 Ice there 8h or more. Did a crew leave? (log.csv)"]
  expect Screen(season_of(filled, checked: "2026-08-03")).after("f") == screen.after("f")
  expect Screen(season_of(filled, checked: "2026-08-04"))
    .after("f")
    .ends_with("There are no flags after Tue 4 Aug.")
  expect Screen(season_of(filled, checked: each("2026-08-03", "2026-08-04")))
    .after("o")
    .contains("Ama Mon 3 Aug 20:00 10/10 10h 00m 0m 10h 00m")
}

test "a wait of 16 hours is checked with the day that it ended too" {
  expect Screen(season_of(left_an_empty_store, checked: "2026-08-05")).after("f").lines()[..4] == [
    "Flags (1), 2 checked",
    "When Line What to check",
    "Wed 5 Aug 05:00 7 Waited 16h or more. Did a crew leave? (log.csv)",
    "",
  ]
}

test "a negative stock on a checked day is still in the title bar, the list and the readout" {
  overdrawn = "{five_flags}\n2026-08-03 01:00,discarded,5,"
  screen = Screen(season_of(overdrawn, checked: "2026-08-05"))
  expect screen.text().contains("Negative stock: press f")
  expect screen.after("f").starts_with("Flags (1), 5 checked\n")
  expect screen.after("f\r")
    .contains("Stock is -5 at worst, until Mon 3 Aug 02:00 (log.csv, line 10)")
}

test "an old negative stock doesn't hide a new flag from the title bar" {
  text = """
    time,event,blocks,crew
    2026-08-03 02:00,made,10,
    2026-08-03 05:00,discarded,11,
    2026-08-03 06:00,made,20,
    2026-08-05 05:00,collected,2,Yaw
    """
  expect Screen(season_of(text)).lines()[0].ends_with("2026 Negative stock, 2 flags: f")
  expect Screen(season_of(text, checked: "2026-08-04"))
    .lines()[0]
    .ends_with("Negative stock, 2 flags: f")
  expect Screen(season_of(text, checked: "2026-08-05"))
    .lines()[0]
    .ends_with("Negative stock: press f")
}

test "a negative stock keeps its flag on a checked day, whether or not it recovers" {
  shown = Season.new([collected(1, 5), made(2, each(0, 5))], checked_day: 0)
  expect shown.has_negative_stock() and shown.flags.size == 1
  expect shown.checked?.count == 1
}

test "a checked day ends at midnight, even before 1970" {
  entries = [canceled(-clock.day - 1, 1), canceled(-clock.day, 2)]
  expect Season.new(entries, -2 * clock.day).flags.map(flag => flag.problem) == [:no_order(2)]
}

test "with some days checked, the flags that are left are the model's" (
  rows: LongLog,
  time: LongTime,
) {
  set_time_limit(120s)

  // The rows fall on both sides of each midnight, and a second file repeats one of them.
  first_file = long_entries(rows).map(entry => Entry { ..entry, time: entry.time - 1 })
  entries = first_file + [Entry { ..first_file[0], file: "copy" }]
  day = clock.start_of_day(time.minute() - 1)
  shown = Season.new(entries, day)
  expected = flags_of_model(entries, day + 23 * hour + 59)
  expect with_rows(shown.flags, shown.history.books) == expected

  count = flags_of(entries).size - expected.size
  expect shown.checked == if count == 0 { none } else { Checked { day, count } }
}

test "a flag is left out only if its row had a flag by the end of the checked day" (
  rows: LongLog,
  time: LongTime,
) {
  day = clock.start_of_day(time.minute())
  midnight = day + clock.day

  // A later cancellation can raise a flag on a collection of a checked day. That flag may be left
  // out, as README.md warns.
  entries = long_entries(rows).filter(entry => entry.time < midnight or entry.kind is not :canceled)
  so_far = entries.filter(entry => entry.time < midnight)
  if so_far.is_empty() { return }
  season = Season.new(entries, day)
  (seen, shown) = (flags_of(so_far), with_rows(season.flags, season.history.books))
  expect flags_of(entries).all(flag => shown.has(flag) or seen.any(earlier => earlier.0 == flag.0))
}
