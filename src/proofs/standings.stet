// Lemmas for the claims on who is short of ice.
part of standings

pub proof fn needs_rise_to_what_is_owed(books: Ledger, line: Queue, placed: Int, minute: Int) {
  require line.is_from(books) and is_placed(line, placed, minute)
  claim every j in 0..placed {
    every i in 0..=j {
      line.orders[i].needs_with_those_ahead(books, minute)
        <= line.orders[j].needs_with_those_ahead(books, minute)
    }
  }

  claim placed == 0
    or line.orders[placed - 1].needs_with_those_ahead(books, minute)
      == ledger.owed(books.entries, books.cuts, minute)

  queue.placed_orders_need_what_is_owed(line, books, minute, placed)
  if placed > 0 {
    queue.needs_with_those_ahead_add_up(line, books, placed - 1, minute)
  }
}

proof fn counts_follow(
  books: Ledger,
  line: Queue,
  gone: Sums,
  ended: Int,
  placed: Size,
  standing: Standing,
  minute: Minute,
) {
  require line.is_from(books) and is_placed(line, placed, minute) and has_first(gone, line, ended)
  require every i, ending in line.endings { (ending.time <= minute) == (i < ended) }
  require is_covered(books, line, placed, standing.covered, minute)
  require standing.ice_there == standing.covered - gone.sum_before(standing.covered)
  require standing.short == placed - ended - standing.ice_there
  claim standing.is_at(books, line, minute)

  spec covered = standing.covered
  prove every i, order in line.orders {
    had_ice_there(books, order, minute) == (i < covered and order.is_waiting(books, minute))
  } by {
    queue.needs_are_positive(books, order, minute)
  }

  prove ended_before(line.endings, covered, minute)
    == line.endings[..ended].count(ending => ending.place < covered)
  queue.count_waiting(line, books, minute, covered)
  prove ice_there_count(books, line.orders, minute)
    == line.orders[..covered].count(order => order.is_waiting(books, minute))
  queue.count_all_waiting(line, books, minute, placed, ended)
  prove short_count(books, line.orders, minute) + ice_there_count(books, line.orders, minute)
    == line.orders.count(order => order.is_waiting(books, minute))
}
