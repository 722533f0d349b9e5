import ../helpers {
  LongLog, RowBlocks, collected, flags_of, flags_of_model, left_an_empty_store, long_entries, made,
  requested, season_of,
}
import ../log { Entry }
import ../screens { Screen, down }

// Monday's crew sails with 8 of the blocks that it asked for.
fn crew_that_left(asked_for: Int) -> Text {
  """
    time,event,blocks,crew
    2026-08-03 02:00,made,50,
    2026-08-03 05:00,requested,{asked_for},
    2026-08-03 05:10,collected,8,
    2026-08-04 05:00,requested,10,
    2026-08-04 05:10,collected,10,
    2026-08-05 05:00,requested,10,
    2026-08-05 05:10,collected,10,
    """
}

test "the waits that a crew spoils by leaving are flagged, and stay as they were" {
  screen = Screen(season_of(crew_that_left(10)))
  expect screen.listed("f") == [
    "Mon 3 Aug 05:00 3 Ice there 8h or more. Did a crew leave? (log.csv)",
    "Tue 4 Aug 05:00 5 Ice there 8h or more. Did a crew leave? (log.csv)",
  ]

  expect screen.after("o").contains(
    "(no name) Mon 3 Aug 05:00 10/10 1d 0h 10m 0m 1d 0h 10m\n"
      + "(no name) Tue 4 Aug 05:00 10/10 1d 0h 10m 0m 1d 0h 10m\n"
      + "(no name) Wed 5 Aug 05:00 8/10 10m 0m 10m"
  )

  shown = screen.after("f{down}\r")
  expect shown.contains("2 flags: press f")
  expect shown.contains("Ice there 8h or more. Did a crew leave? (log.csv, line 5)")
}

test "lowering the request of the crew that left clears the flags" {
  expect Screen(season_of(crew_that_left(8))).listed("f").is_empty()
}

test "an order is flagged from 8 hours with its ice there, filled or not, however long it was short" {
  waiting = "time,event,blocks,crew\n2026-08-03 01:00,requested,10,Ama\n2026-08-03 10:00,made,10,"
  last_row = each("collected,10,Ama", "made,0,")
  screen = Screen(season_of("{waiting}\n2026-08-03 17:59,{last_row}"))
  expect screen.after("o").contains("9h 00m 7h 59m")
  expect screen.listed("f") == ["Mon 3 Aug 01:00 2 Waited 16h or more. Did a crew leave? (log.csv)"]
  expect Screen(season_of("{waiting}\n2026-08-03 18:00,{last_row}")).listed("f")
    == ["Mon 3 Aug 01:00 2 Ice there 8h or more. Did a crew leave? (log.csv)"]
}

test "the waits that a crew spoils by leaving an empty store are flagged, and stay as they were" {
  screen = Screen(season_of(left_an_empty_store))
  expect screen.after("o").lines()[2..7] == [
    "(no name) Mon 3 Aug 05:00 10/10 1d 0h 10m 21h 00m 3h 10m",
    "(no name) Tue 4 Aug 05:00 10/10 1d 0h 10m 21h 00m 3h 10m",
    "(no name) Wed 5 Aug 05:00 10/10 1d 0h 10m 21h 00m 3h 10m",
    "(no name) Thu 6 Aug 05:00 0/10 10m 10m 0m",
    "",
  ]
  expect screen.after("s").starts_with("Shortages (4)\n")

  expect screen.listed("f") == [
    "Mon 3 Aug 05:00 2 Waited 16h or more. Did a crew leave? (log.csv)",
    "Tue 4 Aug 05:00 4 Waited 16h or more. Did a crew leave? (log.csv)",
    "Wed 5 Aug 05:00 7 Waited 16h or more. Did a crew leave? (log.csv)",
  ]

  shown = screen.after("f{down}\r")
  expect shown.contains("3 flags: press f")
  expect shown.contains("Waited 16h or more. Did a crew leave? (log.csv, line 4)")
}

const ama_asks = "time,event,blocks,crew\n2026-08-03 05:00,requested,10,Ama"

test "an order is flagged from 16 hours of waiting, whether it's filled, canceled or still open" {
  last_row = each("collected,10,Ama", "canceled,10,Ama", "made,0,")
  text = "{ama_asks}\n2026-08-03 21:00,made,10,\n2026-08-03 21:00,{last_row}"
  expect Screen(season_of(text)).listed("f")
    == ["Mon 3 Aug 05:00 2 Waited 16h or more. Did a crew leave? (log.csv)"]
  expect Screen(season_of(text.replace("21:00", "20:59"))).listed("f").is_empty()
}

test "an order that reaches both limits has only the flag for 8 hours" {
  text = "{ama_asks}\n2026-08-03 13:00,made,10,\n2026-08-03 21:00,collected,10,Ama"
  expect Screen(season_of(text)).listed("f")
    == ["Mon 3 Aug 05:00 2 Ice there 8h or more. Did a crew leave? (log.csv)"]
}

test "when waits of about 8 and 16 hours are common, the flags are still the model's" (
  rows: LongLog,
) {
  entries = long_entries(rows)
    .map(entry => Entry { ..entry, time: entry.time / (12 * hour) * 4 * hour + entry.time % hour })

  expect flags_of(entries) == flags_of_model(entries)
}

type MorningMinute = Int where 4 * 60 <= it <= 12 * 60
data Morning { made_at: MorningMinute, asked_at: MorningMinute, spare_blocks: RowBlocks }

test "a crew that leaves is flagged by the next morning, however much ice there is" (
  first: Morning,
  next: Morning,
) {
  gone = requested(first.asked_at, 5)
  entries = [
    made(first.made_at, first.spare_blocks),
    gone,
    made(clock.day + next.made_at, 5 + next.spare_blocks),
    requested(clock.day + next.asked_at, 5),
    collected(clock.day + max(next.made_at, next.asked_at), 5),
  ]

  expect flags_of(entries).any(((entry, _)) => entry == gone)
}
