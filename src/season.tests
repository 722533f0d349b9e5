// The owner's own cases of crews that give up, as the screens show them.
import ./curves { Pair }
import ./days { Figure }
import ./helpers { minute_of, season_of }
import ./screens { Screen }

// Each row is on Monday 3 August 2026, unless it begins with its day, as in "04 05:00,made,1,".
fn august(rows: [Str]) -> Season {
  dated = rows.map(row => if row[2] == ':' { "2026-08-03 {row}" } else { "2026-08-{row}" })
  season_of("time,event,blocks,crew\n{dated.join("\n")}")
}

fn monday_at(time: Str) -> Minute { minute_of("2026-08-03 {time}") }

// At this size, the chart has room for its labels.
const roomy = (80, 30)

fn Season.canceled_and_lost(self, index: Size = 0) -> (Int, Int) {
  (Figure.canceled.on_day(self, index), Figure.lost.on_day(self, index))
}

test "a crew that cancels the rest of its order doesn't spoil the next days' waits" {
  season = august([
    "02:00,made,50,",
    "05:00,requested,10,",
    "05:10,collected,8,",
    "05:10,cancelled,2,",
    "04 05:00,requested,10,",
    "04 05:10,collected,10,",
    "05 05:00,requested,10,",
    "05 05:10,collected,10,",
  ])

  screen = Screen(season)
  expect screen.listed("o") == [
    "(no name) Mon 3 Aug 05:00 8/10 2 10m 0m 10m",
    "(no name) Tue 4 Aug 05:00 10/10 0 10m 0m 10m",
    "(no name) Wed 5 Aug 05:00 10/10 0 10m 0m 10m",
  ]
  expect season.flags.is_empty()
  expect season.canceled_and_lost() == (2, 0)
}

test "a crew that gives up keeps its wait and its shortage, and holds up the crew behind" {
  season = august([
    "02:00,made,10,",
    "04:00,requested,30,Ama",
    "04:30,requested,10,Kofi",
    "06:00,canceled,30,Ama",
    "06:15,collected,10,Kofi",
  ])

  screen = Screen(season, roomy)
  expect screen.listed("o") == [
    "Ama Mon 3 Aug 04:00 0/30 30 2h 00m 2h 00m 0m",
    "Kofi Mon 3 Aug 04:30 10/10 0 1h 45m 1h 30m 15m",
  ]
  expect screen.listed("s") == ["Mon 3 Aug 04:00 2h 00m 30 3h 30m no fall"]
  expect screen.at(monday_at("05:59")).after("\t").contains(" 40 owed")
  expect screen.at(monday_at("06:00")).after("\t").contains(" 10 owed")
  expect Pair.boats.waiting_since(season, monday_at("05:59")) == monday_at("04:00")
  expect Pair.boats.waiting_since(season, monday_at("06:00")) == monday_at("04:30")
  expect season.flags.is_empty()
  expect season.canceled_and_lost() == (30, 30)
}

test "a collection passes over blocks that are canceled later" {
  season = august([
    "02:00,made,40,",
    "05:00,requested,10,Ama",
    "05:10,requested,10,Kofi",
    "05:20,collected,10,Kofi",
    "06:00,canceled,10,AMA",
  ])

  screen = Screen(season, roomy)
  expect screen.listed("o")
    == ["Ama Mon 3 Aug 05:00 0/10 10 1h 00m 0m 1h 00m", "Kofi Mon 3 Aug 05:10 10/10 0 10m 0m 10m"]

  shown = screen.at(monday_at("05:30")).after("\t")
  expect shown.contains("1 waiting, up to 30m") and shown.contains(" 10 owed")
  expect shown.contains("Ama Mon 3 Aug 05:00 0/10 0 30m 0m 30m")
  expect shown.contains("requested ⠒⠒ collected or canceled")
  expect season.flags.is_empty()
  expect season.canceled_and_lost() == (10, 0)
}

test "a crew that cancels part of its order waits on for the rest" {
  season = august([
    "02:00,made,10,",
    "04:00,requested,30,Ama",
    "04:10,collected,10,Ama",
    "04:30,requested,10,Kofi",
    "05:00,canceled,12,Ama",
    "06:00,made,10,",
    "06:30,collected,8,Ama",
    "07:00,made,10,",
    "07:10,collected,10,Kofi",
  ])

  screen = Screen(season)
  expect screen.listed("o") == [
    "Ama Mon 3 Aug 04:00 18/30 12 2h 30m 2h 00m 30m",
    "Kofi Mon 3 Aug 04:30 10/10 0 2h 40m 2h 30m 10m",
  ]
  expect season.flags.is_empty()
  expect season.canceled_and_lost() == (12, 12)
}

test "a crew that asks and gives up in one minute has an order, and causes no shortage" {
  season = august([
    "02:00,made,5,",
    "05:00,canceled,20,Yaw",
    "05:00,requested,20,Yaw",
    "06:00,requested,4,Esi",
    "06:00,canceled,4,Esi",
  ])

  screen = Screen(season)
  expect screen.listed("o")
    == ["Yaw Mon 3 Aug 05:00 0/20 20 0m 0m 0m", "Esi Mon 3 Aug 06:00 0/4 4 0m 0m 0m"]
  expect season.shortages.is_empty() and season.flags.is_empty()
  expect season.canceled_and_lost() == (24, 20)
}

test "a cancellation takes the latest request first, and any excess is only flagged" {
  season = august([
    "02:00,made,30,",
    "04:00,requested,10,Ama",
    "04:10,collected,10,Ama",
    "04 05:00,requested,6,Ama",
    "04 05:05,requested,4,Ama",
    "04 05:30,canceled,5,Ama",
    "04 06:00,canceled,8,Ama",
    "04 06:00,canceled,1,Kofi",
  ])

  screen = Screen(season)
  expect screen.listed("o") == [
    "Ama Mon 3 Aug 04:00 10/10 0 10m 0m 10m",
    "Ama Tue 4 Aug 05:00 0/6 6 1h 00m 0m 1h 00m",
    "Ama Tue 4 Aug 05:05 0/4 4 25m 0m 25m",
  ]
  expect screen.listed("f") == [
    "Tue 4 Aug 06:00 8 No order for 3 canceled blocks (log.csv)",
    "Tue 4 Aug 06:00 9 No order for 1 canceled block (log.csv)",
  ]
  expect season.canceled_and_lost(1) == (10, 0)
}

test "the screens speak of cancellations just when the logs have such a row" {
  without = Screen(august(["05:00,requested,4,Ama"]), roomy).at(monday_at("05:00")).after("\t")
  expect not without.lower_ascii().contains("canceled")

  with_one = Screen(august(["05:00,requested,4,Ama", "06:00,canceled,0,"]), roomy)
    .at(monday_at("05:00"))
    .after("\t")
  expect with_one.contains("Blocks Canceled Waited") and with_one.contains("collected or canceled")
}

fn four_days() -> Season {
  august([
    "20:00,made,10,",
    "21:00,discarded,4,",
    "23:00,requested,10,Ama",
    "23:30,requested,5,Kofi",
    "04 01:00,canceled,5,Kofi",
    "04 02:00,made,20,",
    "04 02:20,collected,10,Ama",
    "06 09:00,discarded,16,",
  ])
}

test "d lists every day, with its waits split at midnight, and the season's totals" {
  screen = Screen(four_days())
  expect screen.after("d").lines()[1]
    == "Day Made Collected Discarded Canceled Lost Ice short Ice there"
  expect screen.listed("d") == [
    "Mon 3 Aug 10 0 4 0 0 1h 30m 0m",
    "Tue 4 Aug 20 10 0 5 5 3h 00m 20m",
    "Wed 5 Aug 0 0 0 0 0 0m 0m",
    "Thu 6 Aug 0 0 16 0 0 0m 0m",
    "All 30 10 20 5 5 4h 30m 20m",
  ]
  expect screen.season.flags.is_empty()
}

test "the days open at the cursor's, and Enter shows all of one, from its first minute in the logs" {
  var screen = Screen(four_days())
  _ = screen.press("gd\r")
  expect screen.app.window.cursor == monday_at("20:00")

  // However far she had zoomed in.
  shown = screen.press("+++d\x1b[B\r").lines()
  expect screen.app.window.cursor == monday_at("00:00") + clock.day
  expect shown[0].contains("Tue 4 Aug 2026, 00:00–23:59")

  expect screen.press("Gd\r").lines().any(line => line.starts_with("Thu 6 Aug 00:00"))
}
