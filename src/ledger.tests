import ./helpers { Row, collected, discarded, entries_of, last_minute, ledger_of, made, requested }
import ./model

test "the totals hold from one row until the next, whatever order the rows come in" {
  books = Ledger.new([discarded(30, 2), made(10, 20), collected(20, 5), requested(15, 8)])
  expect books.at(9) == Totals {}
  expect books.at(10) == Totals { made: 20 } and books.at(14) == Totals { made: 20 }
  expect books.at(999) == Totals { made: 20, requested: 8, collected: 5, discarded: 2 }
  expect books.at(999).stock() == 13 and books.at(999).owed() == 3
}

test "a negative stock isn't rounded up to zero" {
  books = Ledger.new([made(0, 3), collected(1, 5), made(2, 10)])
  expect books.at(1).stock() == -2 and books.at(2).stock() == 8
}

test "ice that's collected with no request doesn't fill a later one" {
  books = Ledger.new([made(0, 20), collected(1, 5), requested(2, 8)])
  expect books.at(1).owed() == 0 and books.at(2).owed() == 8
}

test "a collection may be written above its request, in the same minute" {
  expect Ledger.new([collected(1, 5), requested(1, 5)]).at(1).unrequested == 0
}

test "the stock and what's owed match a count that's kept minute by minute" (rows: List<Row>) {
  books = ledger_of(rows)
  given_up = model.given_up(entries_of(rows))
  var stock = 0, to_collect = 0
  for minute in 0..=last_minute {
    for row in rows.filter(row => row.time == minute) {
      match row.kind {
        :made => stock += row.blocks
        :requested => to_collect += row.blocks
        :collected => (stock, to_collect) = (stock - row.blocks, to_collect - row.blocks)
        :discarded => stock -= row.blocks
        :canceled => {}
      }
    }

    to_collect = max(to_collect - given_up.count(block => block.request.time == minute), 0)
    to_cancel = given_up.count(block => block.request.time <= minute < block.row.time)
    expect books.at(minute).stock() == stock and books.at(minute).owed() == to_collect + to_cancel
  }
}

test "the oldest ice goes first, whether it's collected or discarded" {
  books =
    Ledger.new([made(0, 5), made(10, 5), collected(20, 4), discarded(30, 1), collected(40, 5)])
  expect [-1, 0, 20, 30, 40].map(minute => books.oldest_ice(minute)) == [none, 0, 0, 10, none]
}

test "the oldest ice is the model's" (rows: List<Row>) {
  books = ledger_of(rows)
  var house = model.House.new(entries_of(rows))
  for minute in 0..=last_minute {
    house.run_minute(minute, entries_of(rows).filter(row => row.time == minute))
    expect books.oldest_ice(minute) == house.ice.first()
  }
}
