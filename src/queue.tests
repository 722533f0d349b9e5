import ./helpers { Row, canceled, collected, entries_of, last_minute, ledger_of, made, requested }
import ./model

fn queue_at(books: Ledger, minute: Minute) -> List<Text> {
  queue = Queue.new(books)
  queue.waiting_at(books, minute, queue.orders.size)
    .map(place => queue.orders[place])
    .map(order => "{order.crew} {order.received(books.at(minute))}/{order.blocks}")
}

test "a partly filled order keeps its place" {
  books = Ledger.new([
    made(0, 6),
    requested(1, 10, "Ama"),
    collected(2, 6),
    requested(3, 2, "Kofi"),
    made(4, 20),
    collected(5, 5),
    collected(6, 1),
  ])

  expect queue_at(books, 3) == ["Ama 6/10", "Kofi 0/2"]
  expect queue_at(books, 5) == ["Kofi 1/2"]
  expect queue_at(books, 6).is_empty()
  queue = Queue.new(books)
  expect queue.orders.map(order => order.ended) == [5, 6]
}

test "what's left of a partly canceled order keeps its place" {
  books = Ledger.new([
    requested(1, 10, "Ama"),
    requested(2, 5, "Kofi"),
    canceled(3, 7, "Ama"),
    collected(4, 2),
    collected(5, 2),
  ])
  expect queue_at(books, 4) == ["Ama 2/10", "Kofi 0/5"]
  expect queue_at(books, 5) == ["Kofi 1/5"]
}

test "blocks that are canceled later aren't credited, even if nobody else is waiting" {
  books = Ledger.new([requested(1, 10, "Ama"), collected(2, 4), canceled(3, 10, "Ama")])
  expect queue_at(books, 2) == ["Ama 0/10"] and queue_at(books, 3).is_empty()
  expect books.at(2).unrequested == 4 and books.at(2).owed() == 10
}

test "requests of the same minute queue up as they were written" {
  books = Ledger.new([requested(5, 1, "Yaw"), requested(5, 9, "Ama"), requested(4, 2, "Kofi")])
  expect queue_at(books, 5) == ["Kofi 0/2", "Yaw 0/1", "Ama 0/9"]
  expect Queue.new(books).orders[0].ended is none
}

test "the queue matches the model's" (rows: List<Row>) {
  books = ledger_of(rows)
  queue = Queue.new(books)
  var house = model.House.new(entries_of(rows))
  for minute in 0..=last_minute {
    house.run_minute(minute, entries_of(rows).filter(row => row.time == minute))
    expect queue.waiting_at(books, minute, queue.orders.size)
        .map(place => queue.orders[place])
        .map(
          order => (
            order.time,
            order.blocks - order.received(books.at(minute)) - order.canceled_by(books, minute),
          )
        )
      == house.line.map(crew => (crew.asked_at, crew.needs))
  }
}
