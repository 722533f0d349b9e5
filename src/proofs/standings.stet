// Lemmas for the claims on who is short of ice.
part of standings

pub proof fn needs_rise_to_what_is_owed(books: Ledger, queue: Queue, placed: Int, minute: Int) {
  require queue.is_from(books) and queue.is_placed(placed, minute)
  claim every j in 0..placed {
    every i in 0..=j {
      queue.orders[i].needs_with_those_ahead(books, minute)
        <= queue.orders[j].needs_with_those_ahead(books, minute)
    }
  }

  claim placed == 0
    or queue.orders[placed - 1].needs_with_those_ahead(books, minute)
      == ledger.owed(books.entries, books.cuts, minute)

  placed_orders_need_what_is_owed(queue, books, minute, placed)
  if placed > 0 {
    needs_with_those_ahead_add_up(queue, books, placed - 1, minute)
  }
}

// Whether `gone` counts the first `ended` endings.
spec fn has_first(gone: Sums, queue: Queue, ended: Int) -> Bool {
  0 <= ended <= queue.endings.size and gone.parts.size == queue.orders.size and every end: Size {
    gone.sum_before(end) == queue.endings[..ended].count(ending => ending.place < end)
  }
}

proof fn counts_follow(
  books: Ledger,
  queue: Queue,
  gone: Sums,
  ended: Int,
  placed: Size,
  standing: Standing,
  minute: Minute,
) {
  require queue.is_from(books) and queue.is_placed(placed, minute) and has_first(gone, queue, ended)
  require every i, ending in queue.endings { (ending.time <= minute) == (i < ended) }
  require is_covered(books, queue, placed, standing.covered, minute)
  require standing.ice_there == standing.covered - gone.sum_before(standing.covered)
  require standing.short == placed - ended - standing.ice_there
  claim standing.is_at(books, queue, minute)

  spec covered = standing.covered
  prove every i, order in queue.orders {
    had_ice_there(books, order, minute) == (i < covered and order.is_waiting(books, minute))
  } by {
    needs_are_positive(books, order, minute)
  }

  prove ended_before(queue.endings, covered, minute)
    == queue.endings[..ended].count(ending => ending.place < covered)
  count_waiting(queue, books, minute, covered)
  prove ice_there_count(books, queue.orders, minute)
    == queue.orders[..covered].count(order => order.is_waiting(books, minute))
  count_all_waiting(queue, books, minute, placed, ended)
  prove short_count(books, queue.orders, minute) + ice_there_count(books, queue.orders, minute)
    == queue.orders.count(order => order.is_waiting(books, minute))
}
