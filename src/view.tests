import ./helpers { LongLog, Row, entries_of, long_entries, made, season_of, short_morning }
import ./log
import ./model
import ./screens { Screen, up }
import ./words

test "the cursor gives the stock, the ice's age and the crews' wait" {
  screen = Screen(season_of(short_morning))
  shown = screen.after(",,")
  expect shown.contains("Tue 4 Aug 07:00 Stock 30 Oldest ice 0m 2 waiting, up to 2h 00m")
  expect shown.contains("50 made = 18 collected + 2 discarded + 30 in stock")
  expect screen.after("g..").contains("Tue 4 Aug 04:30 Stock 8 Oldest ice 6h 30m Nobody waiting")
}

test "each wait is split into the time that ice was short and the time that it was there" {
  screen = Screen(season_of(short_morning))
  shown = screen.after(",,5l")
  expect shown.contains(
    "Ama Tue 4 Aug 05:00 6/10 2h 10m 2h 00m 10m\nKofi Tue 4 Aug 06:00 0/5 1h 10m 1h 00m 10m"
  )
  expect screen.text().contains("Ama Tue 4 Aug 05:00 10/10 2h 15m 2h 00m 15m")
}

test "the title follows the zoom" {
  screen = Screen(season_of(short_morning))
  expect screen.text().contains("3 Aug – 4 Aug 2026")
  expect screen.after("5").contains("Tue 4 Aug 2026, 00:00–07:59")
}

test "Tab swaps the ice's curves for the boats'" {
  screen = Screen(season_of(short_morning))
  expect screen.text().contains("made ⠒⠒ taken")
  expect screen.after("\t").contains("requested ⠒⠒ collected")
}

test "a shortage is explained, and b goes back to when the stock began falling" {
  screen = Screen(season_of(short_morning))
  at_shortage = screen.after("gn")
  expect at_shortage.contains("Tue 4 Aug 05:00 Stock 6")
  expect at_shortage.contains("Shortage 1 of 1: Tue 4 Aug 05:00 for 2h 00m, up to 9 blocks short")
  expect at_shortage.contains(
    "Falling since Tue 4 Aug 04:30 from 20: +0 made -12 collected -2 discarded"
  )

  traced = screen.after("gnb")
  expect traced.contains("Tue 4 Aug 04:30 Stock 8") and traced.contains("stock falling")
  expect screen.after("gnbb").contains("Tue 4 Aug 05:00 Stock 6")
  expect not screen.after("g").contains("Shortage") and not screen.after(",,").contains("Shortage")
}

test "the second shortage of one fall stays in view while it's traced" {
  longer = "{short_morning}\n2026-08-04 07:00,discarded,20,\n2026-08-04 09:00,requested,5,Esi"
  screen = Screen(season_of(longer))
  expect screen.after("b").contains("Shortage 2 of 2: Tue 4 Aug 09:00 and not over")
  expect screen.after("b").contains("Tue 4 Aug 04:30 Stock 8")
  expect screen.after("bb").contains("Tue 4 Aug 09:00 Stock 1")
}

test "a key that can do nothing says why, until the next key" {
  screen = Screen(season_of(short_morning))
  expect screen.after("n").contains("There's no later shortage.")
  expect screen.after("b").contains("There's no shortage here")
  expect not screen.after("n,").contains("There's no")

  no_ice = "time,event,blocks\n2026-08-04 09:00,requested,5"
  expect Screen(season_of(no_ice))
    .after("b")
    .contains("The stock wasn't falling before this shortage.")

  spoiled = "{no_ice}\n2026-08-04 08:00,made,5\n2026-08-04 09:30,discarded,1"
  expect Screen(season_of(spoiled))
    .after("b")
    .contains("The stock began falling in this very minute.")
}

test "the lists have every shortage and every order, and Enter goes to one" {
  screen = Screen(season_of(short_morning))
  expect screen.after("s").contains("Tue 4 Aug 05:00 2h 00m 9 3h 00m Tue 4 Aug 04:30 20")
  expect screen.after("go").contains("Kofi Tue 4 Aug 06:00 5/5 1h 30m 1h 00m 30m")
  expect screen.after("o{up}\r").contains("Tue 4 Aug 05:00 Stock 6")
  expect screen.after("o{up}\x1b").contains("Tue 4 Aug 07:30 Stock 21")
}

test "a shortage that rests on a negative stock is called doubtful" {
  overdrawn = "{short_morning}\n2026-08-04 06:30,discarded,1,"
  screen = Screen(season_of(overdrawn))
  expect screen.after("p").contains("Doubtful shortage 1 of 1")
  expect screen.after("s").contains("Tue 4 Aug 04:30 20 doubtful")
}

test "? explains the chart, and Esc goes back to it" {
  screen = Screen(season_of(short_morning))
  expect screen.after("?").contains("back to when the stock began falling")
  expect screen.after("?").contains("a mistake in the logs.")
  expect screen.after("?").contains("d list the days, and what each cost")
  expect screen.text().ends_with("s o f d lists q quit")
  expect screen.after("?\x1b") == screen.text()
}

// This runs the view directly, so a panic in it fails the test.
test "whatever is pressed, the readout is for the cursor's minute" (
  rows: List<Row>,
  choices: List<u8>,
  columns: u8,
  height: u8,
) {
  set_time_limit(120s)
  entries =
    entries_of(rows).map(entry => log.Entry { ..entry, time: entry.time * 500 }) + [made(0, 0)]
  var screen = Screen(Season.new(entries)), session = ui.Session.new((columns % 120, height % 40))
  _ = screen.render(edit session)
  for choice in choices.first_items(25) {
    events = session.active_events()
    if events.is_empty() { break }
    session.send_event(events[choice % events.size])
    _ = screen.render(edit session)
  }

  screen.app.page = :chart
  cursor = screen.app.window.cursor
  stock = rows.filter(row => row.time * 500 <= cursor).sum(row => match row.kind {
    :made => Int(row.blocks)
    :requested | :canceled => 0
    :collected | :discarded => -Int(row.blocks)
  })

  var full_size = ui.Session.new((80, 24))
  shown = screen.render(edit full_size)
  expect shown.contains("{clock.moment_text(cursor)}  Stock {stock.with_commas()} ")
    and shown.contains("●")
  expect shown.words().list().join(" ").contains(words.headline(model.run(entries, cursor), cursor))
}

test "the largest rows, at the ends of the calendar, can be browsed" {
  extremes = """
    time,event,blocks,crew
    0000-01-01 00:00,requested,4294967295,\x1b[31m
    0000-01-01 00:00,discarded,4294967295,
    5000-01-01 00:00,collected,4294967295,Esi
    9999-12-31 23:59,made,4294967295,
    """
  shown = Screen(season_of(extremes))
    .after(each("", "5l]+++", "g5h[4b", "g.-\t", "o\r", "s\r", "f\r", "d\r", "gd\r"))
  expect shown.contains("is impossible") and not shown.contains("\x1b")
}

test "n reaches each of the model's shortages, and b goes to its fall and back" (rows: LongLog) {
  entries = long_entries(rows)
  var screen = Screen(Season.new(entries))
  _ = screen.press("g")
  for each in model.run(entries).shortages {
    if screen.app.window.cursor < each.start { _ = screen.press("n") }
    expect screen.app.window.cursor == each.start
    _ = screen.press("b")
    expect screen.app.window.cursor == (each.fall?.began else each.start)
    _ = screen.press("b")
    expect screen.app.window.cursor == each.start
  }
}

// The store is run down on Monday, and no ice comes until Thursday.
fn breakdown(first_batch: Int) -> Text {
  """
    time,event,blocks,crew
    2026-08-03 02:00,made,{first_batch},
    2026-08-03 05:00,requested,100,Ama
    2026-08-03 05:00,collected,60,Ama
    2026-08-03 06:00,collected,40,Ama
    2026-08-06 02:00,made,5,
    2026-08-06 05:00,requested,10,Kofi
    2026-08-06 07:00,made,5,
    2026-08-06 07:00,collected,10,Kofi
    """
}

test "a shortage after a breakdown is traced to the fall that emptied the store" {
  screen = Screen(season_of(breakdown(100)))
  shown = screen.after("p")
  expect shown.contains("Shortage 1 of 1: Thu 6 Aug 05:00 for 2h 00m")
  expect shown.contains(
    "Falling since Mon 3 Aug 05:00 from 100: +5 made -100 collected -0 discarded"
  )
  expect screen.after("pb").contains("Mon 3 Aug 05:00 Stock 40")
}

test "one block left in the store for days ends the fall" {
  shown = Screen(season_of(breakdown(101))).after("p")
  expect shown.contains("Shortage 1 of 1: Thu 6 Aug 05:00 for 2h 00m")
  expect shown.contains("The stock wasn't falling.")
}

test "both forms of date may be in one log" {
  text = """
    time,event,blocks,crew
    04/08/2026 02:00,made,20,
    4/8/2026 3:00,made,20,
    2026-08-04 04:00,made,20,
    """
  screen = Screen(season_of(text))
  expect screen.text().contains("Tue 4 Aug 04:00 Stock 60")
  expect screen.after("g.").contains("Tue 4 Aug 03:00 Stock 40")
}

test "a remark of two lines, and a quote mark as a spreadsheet saves it, lose no row" {
  text = [
    "time,event,blocks,crew,note",
    "2026-08-03 02:00,made,30,,big machine",
    `2026-08-03 03:00,made,30,,"belt slipped,`,
    `mended at dawn"`,
    `2026-08-03 04:00,made,30,,""""`,
  ].join("\n")
  screen = Screen(season_of(text))
  expect screen.text().contains("90 made") and screen.listed("f").is_empty()
}
