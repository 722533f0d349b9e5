import ../helpers {
  Row, august, collected, discarded, entries_of, flags_of, last_minute, ledger_of, made, requested,
  season_of, short_morning,
}
import ../model
import ../screens { Screen }

test "a negative stock is flagged at the row that overdrew it" {
  entries = [made(0, 5), discarded(1, 6), discarded(1, 2), made(1, 1), discarded(2, 1), made(3, 3)]
  expect flags_of(entries) == [(discarded(1, 2), :negative_stock(-3, 3))]
  expect flags_of([discarded(0, 1)])[0].1 == :negative_stock(-1, none)
}

test "ice may be taken in the minute that it's made, whichever row comes first" {
  expect flags_of([collected(1, 5), requested(1, 5), made(1, 5)]).is_empty()
}

test "a minute is under a flag exactly when the model is missing blocks" (rows: List<Row>) {
  books = ledger_of(rows)
  found = flags_of(entries_of(rows))
  var house = model.House.new(entries_of(rows))
  for minute in 0..=last_minute {
    house.run_minute(minute, entries_of(rows).filter(row => row.time == minute))
    expect (house.missing > 0) == found.any(((entry, problem)) => {
      problem is :negative_stock(_, until) and entry.time <= minute < (until else 99)
    })
  }

  expect found.sum(((_, problem)) => if problem is :unrequested(blocks) { blocks } else { 0 })
    == books.at(last_minute).unrequested
}

test "a negative stock is shown as it is, and called impossible" {
  expect Screen(season_of("{short_morning}\n2026-08-04 08:00,discarded,25,"))
    .text()
    .contains("Stock -4 is impossible")
}

test "a negative stock is flagged wherever the cursor is, ahead of lesser flags" {
  overdrawn = "{short_morning}\n2026-08-04 08:00,collected,1,\n2026-08-04 09:00,discarded,25,"
  screen = Screen(season_of(overdrawn))
  expect screen.after("g").contains("Negative stock, 2 flags: f")
  expect screen.after("gf").contains(
    "Tue 4 Aug 09:00 13 Stock is -5 at worst, and never recovers (log.csv)\n"
      + "Tue 4 Aug 08:00 12 No request for 1 block collected (log.csv)"
  )

  at_flag = screen.after("gf\r")
  expect at_flag.contains("Tue 4 Aug 09:00 Stock -5") and at_flag.contains("(log.csv, line 13)")
  expect Screen(season_of(short_morning)).after("f").contains("There are no flags.")
}

test "a batch that wasn't logged makes up shortages that aren't doubtful, until it's added" {
  rows: List<Str> = [
    "02:00,made,10,",
    "04:00,requested,30,Ama",
    "04:10,collected,30,Ama",
    "04 02:00,made,25,",
    "04 04:00,requested,10,Kofi",
    "04 06:00,made,10,",
    "04 06:00,collected,10,Kofi",
  ]

  screen = Screen(august(rows))
  expect screen.listed("f")
    == ["Mon 3 Aug 04:10 4 Stock is -20 at worst, until Tue 4 Aug 02:00 (log.csv)"]
  expect screen.listed("s")
    == ["Mon 3 Aug 04:00 10m 20 10m no fall", "Tue 4 Aug 04:00 2h 00m 5 2h 00m Mon 3 Aug 04:10 10"]

  mended = august(rows + ["03:00,made,20,"])
  expect mended.shortages.is_empty() and mended.flags.is_empty()
}
