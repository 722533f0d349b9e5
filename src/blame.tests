import ./helpers {
  Row, august, collected, discarded, entries_of, last_minute, made, monday_at, requested,
}
import ./log { Entry }
import ./model
import ./screens { Screen }

fn waits(entries: [Entry], until: Minute) -> List<Wait> {
  history = History.new(copy entries)
  List.filled_by(history.queue.orders.size, place => wait_at(history, place, until))
}

test "a wait beside enough ice isn't blamed on shortage" {
  expect waits([made(0, 10), requested(5, 10), collected(45, 10)], 99)
    == [Wait { short: 0, ice_there: 40 }]
}

test "the blame stops when the ice is made, and not when it's collected" {
  expect waits([made(0, 9), requested(5, 10), made(35, 1), collected(45, 10)], 99)
    == [Wait { short: 30, ice_there: 10 }]
}

test "ice that's owed to an earlier crew isn't there for a later one" {
  expect waits([made(0, 10), requested(0, 10), requested(0, 10)], 20)
    == [Wait { short: 0, ice_there: 20 }, Wait { short: 20, ice_there: 0 }]
}

test "a discard can put a waiting order short" {
  expect waits([made(0, 10), requested(0, 10), discarded(5, 1), made(12, 1)], 20)
    == [Wait { short: 7, ice_there: 13 }]
}

test "a partly filled order only needs the rest" {
  expect waits([made(0, 6), requested(0, 10), collected(5, 6), made(8, 4), collected(20, 4)], 99)
    == [Wait { short: 8, ice_there: 12 }]
}

test "each minute of each wait is blamed as the model blames it" (rows: List<Row>) {
  history = History.new(entries_of(rows))
  (books, queue) = (history.books, history.queue)
  var house = model.House.new(entries_of(rows))
  for minute in 0..=last_minute {
    house.run_minute(minute, entries_of(rows).filter(row => row.time == minute))
    blamed = queue.waiting_at(books, minute, queue.orders.size).map(place => {
      wait_at(history, place, minute + 1).short > wait_at(history, place, minute).short
    })

    expect blamed == house.who_is_short()
    counts =
      history.standings.get(books.steps_by(minute) - 1).map(each => (each.short, each.ice_there))
    expect (counts else (0, 0))
      == (blamed.count(is_blamed => is_blamed), blamed.count(is_blamed => not is_blamed))
  }
}

test "waits count by order, so a crew with two orders counts twice" {
  season = august([
    "02:00,made,5,",
    "04:00,requested,10,Ama",
    "04:30,requested,5,Ama",
    "06:30,made,10,",
    "06:40,collected,15,Ama",
  ])

  screen = Screen(season)
  expect screen.at(monday_at("04:30")).text().contains("2 waiting, up to 30m")
  expect screen.listed("s") == ["Mon 3 Aug 04:00 2h 30m 10 4h 30m no fall"]
  expect screen.listed("d")[0] == "Mon 3 Aug 15 15 0 0 0 4h 30m 20m"
}
