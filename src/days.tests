import extra/term_ui as ui
import ./clock { hour }
import ./helpers {
  LongLog, august, crowded_entries, long_entries, made, monday_at, requested, season_of,
  short_morning,
}
import ./log { Entry }
import ./model
import ./screens { Screen }

fn table_of(season: Season) -> List<List<Int>> {
  List.filled_by(count(season), index => Figure.all.map(figure => figure.on_day(season, index)))
}

test "a row at midnight is in the day that begins then, even before 1970" {
  expect table_of(Season.new([made(-1, 3), requested(-1, 2), made(0, 4), made(2, 0)]))
    == [[3, 0, 0, 0, 0, 0, 1], [4, 0, 0, 0, 0, 0, 2]]
}

test "each day's figures are the model's, and they add up to the season's and the orders'" (
  rows: LongLog,
  is_crowded: Bool,
  shift: i8,
) {
  // The shift moves rows to either side of midnight.
  entries = (if is_crowded { crowded_entries(rows) } else { long_entries(rows) }).map(
    entry => Entry { ..entry, time: entry.time + shift % 3 }
  )
  (season, house) = (Season.new(entries), model.run(entries))
  figures = table_of(season)
  expect figures == house.days.map(each => each.figures())

  crews = house.crews()
  totals = Figure.all.map(figure => figure.in_all(season))
  expect totals == List.filled_by(totals.size, column => figures.sum(row => row[column]))
  expect totals[..4] == [
    house.counts.made,
    house.counts.collected,
    house.counts.discarded,
    crews.sum(crew => crew.canceled),
  ]
  expect totals[5..] == [crews.sum(crew => crew.short), crews.sum(crew => crew.ice_there)]
}

fn four_days() -> Season {
  august([
    "20:00,made,10,",
    "21:00,discarded,4,",
    "23:00,requested,10,Ama",
    "23:30,requested,5,Kofi",
    "04 01:00,canceled,5,Kofi",
    "04 02:00,made,20,",
    "04 02:20,collected,10,Ama",
    "06 09:00,discarded,16,",
  ])
}

test "d lists every day, with its waits split at midnight, and the season's totals" {
  screen = Screen(four_days())
  expect screen.after("d").lines()[1]
    == "Day Made Collected Discarded Canceled Lost Ice short Ice there"
  expect screen.listed("d") == [
    "Mon 3 Aug 10 0 4 0 0 1h 30m 0m",
    "Tue 4 Aug 20 10 0 5 5 3h 00m 20m",
    "Wed 5 Aug 0 0 0 0 0 0m 0m",
    "Thu 6 Aug 0 0 16 0 0 0m 0m",
    "All 30 10 20 5 5 4h 30m 20m",
  ]
  expect screen.season.flags.is_empty()
}

test "the days open at the cursor's, and Enter shows all of one, from its first minute in the logs" {
  var screen = Screen(four_days())
  _ = screen.press("gd\r")
  expect screen.app.window.cursor == monday_at("20:00")

  // However far she had zoomed in.
  shown = screen.press("+++d\x1b[B\r").lines()
  expect screen.app.window.cursor == monday_at("00:00") + clock.day
  expect shown[0].contains("Tue 4 Aug 2026, 00:00–23:59")

  expect screen.press("Gd\r").lines().any(line => line.starts_with("Thu 6 Aug 00:00"))
}

test "the days' totals stay in sight, each under its column" {
  var screen = Screen(season_of("{short_morning}\n2026-12-01 05:00,made,12000,"))
  var session = ui.Session.new(screen.size)
  session.send_keys(each("d", "gd"))
  shown = screen.render(edit session)
  expect shown.lines()[1]
    == "Day          Made Collected Discarded Canceled Lost Ice short Ice there"
  expect shown.lines()[22]
    == "All        12,050        27         2        0    0    3h 00m    1h 15m"
}

test "a day's time isn't cut off when it takes more room than the season's" {
  entries = [requested(hour / 2, 1), requested(hour / 2, 1), made(day + hour / 2, 0)]
  expect Screen(Season.new(entries)).listed("d") == [
    "Thu 1 Jan 0 0 0 0 0 1d 23h 00m 0m",
    "Fri 2 Jan 0 0 0 0 0 1h 00m 0m",
    "All 0 0 0 0 0 2d 0h 00m 0m",
  ]
}
