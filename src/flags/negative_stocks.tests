import ../helpers { season_of, short_morning }
import ../screens { Screen }

test "a negative stock is shown as it is, and called impossible" {
  expect Screen(season_of("{short_morning}\n2026-08-04 08:00,discarded,25,"))
    .text()
    .contains("Stock -4 is impossible")
}

test "a negative stock is flagged wherever the cursor is, ahead of lesser flags" {
  overdrawn = "{short_morning}\n2026-08-04 08:00,collected,1,\n2026-08-04 09:00,discarded,25,"
  screen = Screen(season_of(overdrawn))
  expect screen.after("g").contains("Negative stock, 2 flags: f")
  expect screen.after("gf").contains(
    "Tue 4 Aug 09:00 13 Stock is -5 at worst, and never recovers (log.csv)\n"
      + "Tue 4 Aug 08:00 12 No request for 1 block collected (log.csv)"
  )

  at_flag = screen.after("gf\r")
  expect at_flag.contains("Tue 4 Aug 09:00 Stock -5") and at_flag.contains("(log.csv, line 13)")
  expect Screen(season_of(short_morning)).after("f").contains("There are no flags.")
}
