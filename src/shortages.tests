import ./clock { day }
import ./helpers {
  LongLog, Row, collected, discarded, entries_of, last_minute, ledger_of, long_entries, made,
  requested, season_of, short_morning,
}
import ./log { Entry }
import ./model
import ./screens { Screen }
import ./season { Season }

fn shortages_of(entries: [Entry]) -> List<Shortage> { find(History.new(copy entries)) }

// When the fall began that leads to a huge order at this time.
fn traced(entries: [Entry], order_time: Minute) -> Minute? {
  shortages_of(entries + [requested(order_time, 999)])[0].fall?.began
}

test "a shortage is traced past a small batch, to the first block that left the top" {
  entries = [
    made(0, 50),
    requested(50, 30),
    collected(60, 30),
    made(70, 5),
    discarded(80, 15),
    requested(90, 12),
    requested(100, 3),
    made(120, 40),
  ]

  expect shortages_of(entries) == [
    Shortage {
      start: 90,
      finish: 120,
      most_lacking: 5,
      crew_minutes: 30 + 20,
      fall: Fall { began: 60, from_stock: 50, made: 5, collected: 30, discarded: 15 },
    },
  ]
}

test "a slide of several days is one fall, though each night lifts the stock" {
  var entries: List<Entry> = [made(0, 100)]
  for date in 1..=4 {
    entries += [made(date * day, 20), discarded(date * day + 6 * hour, 45)]
  }

  expect traced(entries, 4 * day + 7 * hour) == day + 6 * hour
}

test "a fall that the stock recovered from isn't blamed" {
  entries = [made(0, 100), discarded(day, 90), made(5 * day, 80), discarded(6 * day, 85)]
  expect traced(entries, 6 * day + 1) == 6 * day
}

test "quiet days don't break a fall" {
  expect traced([made(0, 100), discarded(1, 50), discarded(9 * day, 40)], 20 * day) == 1
}

test "of two equal tops, the later one is taken" {
  expect traced([made(0, 10), discarded(1, 5), made(2, 5), discarded(3, 5)], 4) == 3
}

test "a higher stock counts for 36 hours" {
  before = [made(0, 100), discarded(10, 50)]
  expect traced(before + [made(10 + 36 * hour, 1)], 9 * day) == 10
  expect traced(before + [made(11 + 36 * hour, 1)], 9 * day) is none
}

test "a trace is the same however long the store stands empty" (rows: LongLog, days: u8) {
  entries = long_entries(rows)
  emptied = Ledger.new(entries).steps.filter(step => step.totals.stock() <= 0)
  stretched = entries.map(entry => Entry { ..entry, time: delayed(entry.time, emptied, days) })
  expect shortages_of(stretched).map(each => each.fall) == shortages_of(entries).map(each => {
    each.fall.map(fall => Fall { ..fall, began: delayed(fall.began, emptied, days) })
  })
}

// When this minute comes, if nothing happens for some more days after each of the pauses.
fn delayed(minute: Minute, pauses: [Step], days: Int) -> Minute {
  minute + days * day * pauses.count(step => step.time < minute)
}

test "an order that outgrows a rising stock has no fall" {
  expect shortages_of([made(0, 5), made(10, 5), requested(20, 11)])
    == [Shortage { start: 20, finish: none, most_lacking: 1, crew_minutes: 0, fall: none }]
}

test "a shortage is doubtful if the stock is negative during it" {
  entries = [requested(0, 5), made(1, 5), collected(2, 5), requested(3, 9), collected(4, 2)]
  expect shortages_of(entries).map(each => each.is_doubtful) == [false, true]
}

test "the shortages cover the minutes in which the model has a crew short" (rows: List<Row>) {
  found = shortages_of(entries_of(rows))
  var house = model.House.new(entries_of(rows)), minutes_short = 0
  for minute in 0..=last_minute {
    house.run_minute(minute, entries_of(rows).filter(row => row.time == minute))
    short = house.who_is_short().count(is_short => is_short)
    expect found.count(each => each.start <= minute < (each.finish else 99)) == min(short, 1)
    if rows.any(row => row.time > minute) { minutes_short += short }
  }

  expect found.sum(each => each.crew_minutes) == minutes_short
}

test "in a short log, a fall starts from the highest stock so far" (rows: List<Row>) {
  books = ledger_of(rows)
  for shortage in shortages_of(entries_of(rows)) {
    levels =
      books.steps.filter(step => step.time <= shortage.start).map(step => step.totals.stock())
    at_start = books.at(shortage.start).stock()
    expect levels.max() == (shortage.fall?.from_stock else at_start)
    if shortage.fall is some(fall) {
      expect books.at(fall.began - 1).stock() == fall.from_stock > books.at(fall.began).stock()
      expect fall.from_stock + fall.made - fall.collected - fall.discarded == at_start
    }
  }
}

test "over several days, each shortage and its fall are the model's" (rows: LongLog) {
  entries = long_entries(rows)
  expect shortages_of(entries) == model.run(entries).shortages.map(each => Shortage {
    start: each.start,
    finish: each.finish,
    most_lacking: each.most_lacking,
    crew_minutes: each.crew_minutes,
    fall: each.fall.map(fall => Fall {
      began: fall.began,
      from_stock: fall.from_stock,
      made: fall.made,
      collected: fall.collected,
      discarded: fall.discarded,
    }),
    is_doubtful: each.is_doubtful,
  })
}

test "a shortage is explained, and b goes back to when the stock began falling" {
  screen = Screen(season_of(short_morning))
  at_shortage = screen.after("gn")
  expect at_shortage.contains("Tue 4 Aug 05:00 Stock 6")
  expect at_shortage.contains("Shortage 1 of 1: Tue 4 Aug 05:00 for 2h 00m, up to 9 blocks short")
  expect at_shortage.contains(
    "Falling since Tue 4 Aug 04:30 from 20: +0 made -12 collected -2 discarded"
  )

  traced = screen.after("gnb")
  expect traced.contains("Tue 4 Aug 04:30 Stock 8") and traced.contains("stock falling")
  expect screen.after("gnbb").contains("Tue 4 Aug 05:00 Stock 6")
  expect not screen.after("g").contains("Shortage") and not screen.after(",,").contains("Shortage")
}

test "the second shortage of one fall stays in view while it's traced" {
  longer = "{short_morning}\n2026-08-04 07:00,discarded,20,\n2026-08-04 09:00,requested,5,Esi"
  screen = Screen(season_of(longer))
  expect screen.after("b").contains("Shortage 2 of 2: Tue 4 Aug 09:00 and not over")
  expect screen.after("b").contains("Tue 4 Aug 04:30 Stock 8")
  expect screen.after("bb").contains("Tue 4 Aug 09:00 Stock 1")
}

test "a shortage that rests on a negative stock is called doubtful" {
  overdrawn = "{short_morning}\n2026-08-04 06:30,discarded,1,"
  screen = Screen(season_of(overdrawn))
  expect screen.after("p").contains("Doubtful shortage 1 of 1")
  expect screen.after("s").contains("Tue 4 Aug 04:30 20 doubtful")
}

test "n reaches each of the model's shortages, and b goes to its fall and back" (rows: LongLog) {
  entries = long_entries(rows)
  var screen = Screen(Season.new(entries))
  _ = screen.press("g")
  for each in model.run(entries).shortages {
    if screen.app.window.cursor < each.start { _ = screen.press("n") }
    expect screen.app.window.cursor == each.start
    _ = screen.press("b")
    expect screen.app.window.cursor == (each.fall?.began else each.start)
    _ = screen.press("b")
    expect screen.app.window.cursor == each.start
  }
}

// The store is run down on Monday, and no ice comes until Thursday.
fn breakdown(first_batch: Int) -> Text {
  """
    time,event,blocks,crew
    2026-08-03 02:00,made,{first_batch},
    2026-08-03 05:00,requested,100,Ama
    2026-08-03 05:00,collected,60,Ama
    2026-08-03 06:00,collected,40,Ama
    2026-08-06 02:00,made,5,
    2026-08-06 05:00,requested,10,Kofi
    2026-08-06 07:00,made,5,
    2026-08-06 07:00,collected,10,Kofi
    """
}

test "a shortage after a breakdown is traced to the fall that emptied the store" {
  screen = Screen(season_of(breakdown(100)))
  shown = screen.after("p")
  expect shown.contains("Shortage 1 of 1: Thu 6 Aug 05:00 for 2h 00m")
  expect shown.contains(
    "Falling since Mon 3 Aug 05:00 from 100: +5 made -100 collected -0 discarded"
  )
  expect screen.after("pb").contains("Mon 3 Aug 05:00 Stock 40")
}

test "one block left in the store for days ends the fall" {
  shown = Screen(season_of(breakdown(101))).after("p")
  expect shown.contains("Shortage 1 of 1: Thu 6 Aug 05:00 for 2h 00m")
  expect shown.contains("The stock wasn't falling.")
}
