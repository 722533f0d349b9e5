// Where these compare the readout with the slow model, `words` has the text that's expected.
import ./clock { day, hour }
import ./helpers {
  LongLog, LongTime, RowBlocks, canceled, collected, long_entries, made, requested, season_of,
  short_morning,
}
import ./log { Entry }
import ./model
import ./screens { Screen }
import ./words

test "the cursor gives the stock, the ice's age and the crews' wait" {
  screen = Screen(season_of(short_morning))
  shown = screen.after(",,")
  expect shown.contains("Tue 4 Aug 07:00 Stock 30 Oldest ice 0m 2 waiting, up to 2h 00m")
  expect shown.contains("50 made = 18 collected + 2 discarded + 30 in stock")
  expect screen.after("g..").contains("Tue 4 Aug 04:30 Stock 8 Oldest ice 6h 30m Nobody waiting")
}

test "each wait is split into the time that ice was short and the time that it was there" {
  screen = Screen(season_of(short_morning))
  shown = screen.after(",,5l")
  expect shown.contains(
    "Ama Tue 4 Aug 05:00 6/10 2h 10m 2h 00m 10m\nKofi Tue 4 Aug 06:00 0/5 1h 10m 1h 00m 10m"
  )
  expect screen.text().contains("Ama Tue 4 Aug 05:00 10/10 2h 15m 2h 00m 15m")
}

// At this size, nothing wraps, and the readout has 14 rows above the line of key hints.
const screen_size = (120, 43)
const readout_rows = 14

fn lines_above_crews(now: model.House, at_end: model.House, cursor: Minute) -> List<Text> {
  var expected = [words.headline(now, cursor), words.balance(now)].map(line => "{line}")
  if words.flags(at_end).first_where(flag => flag.row.time == cursor) is some(flag) {
    expected.push(flag.in_readout())
  }

  if at_end.shortages.find_where(each => {
    (each.fall?.began else each.start) <= cursor < (each.finish else cursor + 1)
  }) is some(index) {
    expected += words.explanation(at_end.shortages, index)
  }

  expected.push(words.order_headings(now))
  expected
}

test "every figure in the readout is the model's" (rows: LongLog, time: LongTime, nudge: i8) {
  entries = long_entries(rows)
  screen = Screen(Season.new(entries), screen_size).at(time.minute() + nudge % 3)
  cursor = screen.app.window.cursor
  (now, at_end) = (model.run(entries, cursor), model.run(entries))

  var expected = lines_above_crews(now, at_end, cursor)
  room = readout_rows - expected.size
  var waiting = copy now.line.first_items(room)
  if now.who_is_short().find(true) is some(place) and place >= room {
    waiting[room - 1] = now.line[place]
  }

  for crew in now.served.last_items(room - waiting.size) + waiting {
    expected.push(words.order(now, crew))
  }

  shown = screen.lines().last_items(readout_rows + 1)[..readout_rows]
  expect shown.filter(line => line != "") == expected
}

test "a crew is red if the model has it short, yellow if its ice is there, and dim once served" (
  rows: LongLog,
  time: LongTime,
) {
  entries = long_entries(rows)
  screen = Screen(Season.new(entries)).at(time.minute())
  cursor = screen.app.window.cursor
  var session = ui.Session.new((80, 70))
  house = model.run(entries, cursor)
  frame = session.render((edit provider) => with ui.View = edit provider {
    nearby_orders(screen.season, cursor, 70)
  })

  looks =
    frame.runs()[1..].filter_map(runs => runs.first().map(run => (run.style.color, run.style.dim)))
  expect looks.size == house.served.size + house.line.size
  expect looks[..house.served.size].all(look => look == (:usual, true))
  for place, is_short in house.who_is_short() {
    expect looks[house.served.size + place] == (if is_short { :red } else { :yellow }, false)
  }
}

type NameLength = Int where 1 <= it <= 78

test "an 80 by 24 screen has every line in full, and the first crew that's short, or else the first" (
  rows: LongLog,
  choice: u8,
  length: NameLength,
) {
  entries = long_entries(rows).map(entry => Entry { ..entry, file: "x".repeat(length) })
  cursor = entries[choice % entries.size].time
  screen = Screen(Season.new(entries)).at(cursor)
  now = model.run(entries, cursor)

  shown = screen.lines().join(" ")
  expect shown.contains("●")
  above = lines_above_crews(now, model.run(entries), cursor)
  expect shown.contains(above.join(" "))
  if now.line.get(now.who_is_short().find(true) else 0) is some(crew) {
    expect shown.contains(words.order(now, crew))
  }

  // A flag and a shortage together leave one row. Otherwise there's room for the front crew too.
  if above.size < 6 and now.line.first() is some(crew) {
    expect shown.contains(words.order(now, crew))
  }
}

// Each crew's blocks, and whether it has left.
type Crews = List<(RowBlocks, Bool)> where it.size <= 16
type Columns = Int where 20 <= it <= 120
type Rows = Int where 1 <= it <= 45

test "on a screen of any size, if a crew is listed, so is the first that's short" (
  crews: Crews,
  spare_blocks: u8,
  flagged_file: u8?,
  size: (Columns, Rows),
) {
  // The first three crews have their ice there.
  var entries: List<Entry> = [made(0, 3 + spare_blocks % 40)]
  for number, (blocks, has_left) in List.filled(3, (RowBlocks(1), false)) + crews {
    entries.push(requested(0, blocks, "#{number}."))
    if has_left { entries.push(canceled(0, blocks, "#{number}.")) }
  }

  // A long name makes the flag's line wrap.
  if flagged_file is some(length) {
    entries.push(Entry { ..canceled(0, 1), file: "x".repeat(length) })
  }

  house = model.run(entries)
  first_short = house.who_is_short().find(true) else return
  screen = Screen(Season.new(entries), size)
  listed = screen.lines().filter(line => line.starts_with("#"))
  expect listed.is_empty() or listed.any(line => line.starts_with(house.line[first_short].name))

  waiting = listed.filter(line => not house.served.any(crew => line.starts_with(crew.name)))
  for row in 0..waiting.size - 1 { expect waiting[row].starts_with(house.line[row].name) }
}

test "a large order that waits for months has its figures in full" {
  season = Season.new([
    made(0, 1_000),
    requested(0, 10_000, "Ama"),
    collected(0, 1_000),
    made(100 * day + 10 * hour, 0),
  ])

  expect Screen(season).lines().has("Ama Thu 1 Jan 00:00 1000/10000 100d 10h 00m 100d 10h 00m 0m")
}

test "lines that wrap don't push the fall or the first crew off an 80 by 24 screen" {
  season = Season.new(
    [
      made(0, 1_300),
      requested(60, 1_000),
      collected(70, 1_120),
      requested(80, 1_500, "Ama"),
      collected(90, 400),
      made(2 * day, 3_000),
    ].map(entry => Entry {
      ..entry,
      time: 10 * day + entry.time,
      file: "harbor/2026/august-sales.csv",
    })
  )

  shown = Screen(season).after("f\r").lines().join(" ")
  expect shown.contains("from 1300: +0 made -1120 collected -0 discarded")
  expect shown.contains("Ama Sun 11 Jan 01:20 400/1500 10m 10m 0m")
}
