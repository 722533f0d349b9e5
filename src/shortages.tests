import ./clock { day }
import ./helpers {
  LongLog, Row, long_entries, collected, discarded, entries_of, last_minute, ledger_of, made,
  requested,
}
import ./model
import ./log { Entry }

fn shortages_of(entries: [Entry]) -> List<Shortage> {
  books = Ledger.new(copy entries)
  line = Queue.new(books)
  find(books, line, standings.find(books, line))
}

// When the fall began that leads to a huge order at this time.
fn traced(entries: [Entry], order_time: Minute) -> Minute? {
  shortages_of(entries + [requested(order_time, 999)])[0].fall?.began
}

test "a shortage is traced past a small batch, to the first block that left the top" {
  entries = [
    made(0, 50),
    requested(50, 30),
    collected(60, 30),
    made(70, 5),
    discarded(80, 15),
    requested(90, 12),
    requested(100, 3),
    made(120, 40),
  ]

  expect shortages_of(entries) == [
    Shortage {
      start: 90,
      finish: 120,
      most_lacking: 5,
      crew_minutes: 30 + 20,
      fall: Fall { began: 60, from_stock: 50, made: 5, collected: 30, discarded: 15 },
    },
  ]
}

test "a slide of several days is one fall, though each night lifts the stock" {
  var entries: List<Entry> = [made(0, 100)]
  for date in 1..=4 {
    entries += [made(date * day, 20), discarded(date * day + 6 * hour, 45)]
  }

  expect traced(entries, 4 * day + 7 * hour) == day + 6 * hour
}

test "a fall that the stock recovered from isn't blamed" {
  entries = [made(0, 100), discarded(day, 90), made(5 * day, 80), discarded(6 * day, 85)]
  expect traced(entries, 6 * day + 1) == 6 * day
}

test "quiet days don't break a fall" {
  expect traced([made(0, 100), discarded(1, 50), discarded(9 * day, 40)], 20 * day) == 1
}

test "of two equal tops, the later one is taken" {
  expect traced([made(0, 10), discarded(1, 5), made(2, 5), discarded(3, 5)], 4) == 3
}

test "a higher stock counts for 36 hours" {
  before = [made(0, 100), discarded(10, 50)]
  expect traced(before + [made(10 + 36 * hour, 1)], 9 * day) == 10
  expect traced(before + [made(11 + 36 * hour, 1)], 9 * day) is none
}

test "a trace is the same however long the store stands empty" (rows: LongLog, days: u8) {
  entries = long_entries(rows)
  emptied = Ledger.new(entries).steps.filter(step => step.totals.stock() <= 0)
  stretched = entries.map(entry => Entry { ..entry, time: delayed(entry.time, emptied, days) })
  expect shortages_of(stretched).map(each => each.fall) == shortages_of(entries).map(each => {
    each.fall.map(fall => Fall { ..fall, began: delayed(fall.began, emptied, days) })
  })
}

// When this minute comes, if nothing happens for some more days after each of the pauses.
fn delayed(minute: Minute, pauses: [Step], days: Int) -> Minute {
  minute + days * day * pauses.count(step => step.time < minute)
}

test "an order that outgrows a rising stock has no fall" {
  expect shortages_of([made(0, 5), made(10, 5), requested(20, 11)])
    == [Shortage { start: 20, finish: none, most_lacking: 1, crew_minutes: 0, fall: none }]
}

test "a shortage is doubtful if the stock is negative during it" {
  entries = [requested(0, 5), made(1, 5), collected(2, 5), requested(3, 9), collected(4, 2)]
  expect shortages_of(entries).map(each => each.is_doubtful) == [false, true]
}

test "the shortages cover the minutes in which the model has a crew short" (rows: List<Row>) {
  found = shortages_of(entries_of(rows))
  var house = model.House.new(entries_of(rows)), lost_minutes = 0
  for minute in 0..=last_minute {
    house.run_minute(minute, entries_of(rows).filter(row => row.time == minute))
    short = house.who_is_short().count(is_short => is_short)
    expect found.count(each => each.start <= minute < (each.finish else 99)) == min(short, 1)
    if rows.any(row => row.time > minute) { lost_minutes += short }
  }

  expect found.sum(each => each.crew_minutes) == lost_minutes
}

test "in a short log, a fall starts from the highest stock so far" (rows: List<Row>) {
  books = ledger_of(rows)
  for shortage in shortages_of(entries_of(rows)) {
    levels =
      books.steps.filter(step => step.time <= shortage.start).map(step => step.totals.stock())
    at_start = books.at(shortage.start).stock()
    expect levels.max() == (shortage.fall?.from_stock else at_start)
    if shortage.fall is some(fall) {
      expect books.at(fall.began - 1).stock() == fall.from_stock > books.at(fall.began).stock()
      expect fall.from_stock + fall.made - fall.collected - fall.discarded == at_start
    }
  }
}

test "over several days, each shortage and its fall are the model's" (rows: LongLog) {
  entries = long_entries(rows)
  expect shortages_of(entries) == model.run(entries).shortages.map(each => Shortage {
    start: each.start,
    finish: each.finish,
    most_lacking: each.most_lacking,
    crew_minutes: each.crew_minutes,
    fall: each.fall.map(fall => Fall {
      began: fall.began,
      from_stock: fall.from_stock,
      made: fall.made,
      collected: fall.collected,
      discarded: fall.discarded,
    }),
    is_doubtful: each.is_doubtful,
  })
}
