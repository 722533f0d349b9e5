// Lemmas for the claims on shortages.
part of shortages

// The same crews are short in every minute between two rows.
proof fn steady_loss(books: Ledger, line: Queue, start: Int, from: Int, to: Int) {
  require line.is_from(books.entries) and start <= from <= to
  require every entry in books.entries { not (from < entry.time < to) }
  claim minutes_lost(books, line, start, to)
    == minutes_lost(books, line, start, from)
      + short_count(books.entries, line.orders, from) * (to - from)
  decreases to - from

  if from < to {
    steady_loss(books, line, start, from, to - 1)
    ledger.nothing_changes(books.entries, from, to - 1)
    queue.orders_have_rows(line, books.entries)
    prove every order in line.orders { (order.time <= from) == (order.time <= to - 1) }
    prove every order in line.orders {
      blame.was_short(books.entries, order, from) == blame.was_short(books.entries, order, to - 1)
    }

    prove short_count(books.entries, line.orders, from)
      == short_count(books.entries, line.orders, to - 1)
  }
}
