// Lemmas for the claims on the line.
part of queue

proof fn unrequested_grows(books: Ledger, from: Int, to: Int) {
  require from <= to
  claim 0
    <= unrequested(books.entries, books.cuts, from)
    <= unrequested(books.entries, books.cuts, to)
  decreases to - from

  unrequested_is_positive(books, from)
  if from < to { unrequested_grows(books, from, to - 1) }
}

proof fn unrequested_is_positive(books: Ledger, minute: Int) {
  claim unrequested(books.entries, books.cuts, minute) >= 0
  decreases if books.entries.is_empty() { 0 } else { max(minute + 1 - books.entries[0].time, 0) }

  if not books.entries.is_empty() and minute >= books.entries[0].time {
    unrequested_is_positive(books, minute - 1)
  }
}

// `count` is how many orders have been placed by this minute.
proof fn requests_are_placed(queue: Queue, books: Ledger, minute: Int, count: Int) {
  require queue.is_from(books) and 0 <= count <= queue.orders.size
  require every i in 0..queue.orders.size { (queue.orders[i].time <= minute) == (i < count) }
  claim kept_in(queue.orders[..count]) == logged(books.entries, :requested, minute)

  prove kept_in(queue.orders[..count])
    == queue.orders.sum(order => if order.time <= minute { order.blocks } else { 0 })
  prove logged(books.entries, :requested, minute)
    == books.entries
      .filter(entry => entry.kind is :requested and entry.blocks > 0)
      .map(entry => (entry.time, entry.blocks, entry.crew))
      .sum(row => if row.0 <= minute { row.1 } else { 0 })
}

// What's owed runs up to the end of the last order that has been placed.
pub proof fn last_order_ends_what_is_owed(queue: Queue, books: Ledger, minute: Int, count: Int) {
  require queue.is_from(books) and 0 <= count <= queue.orders.size
  require every i in 0..queue.orders.size { (queue.orders[i].time <= minute) == (i < count) }

  claim owed(books.entries, books.cuts, minute)
    == max(end_of(queue.orders, count) - logged(books.entries, :collected, minute), 0)

  unfold queue.is_from(books)
  requests_are_placed(queue, books, minute, count)
  if count > 0 {
    // Nothing has been requested since the last order, so what's owed has only gone down.
    requests_are_placed(queue, books, queue.orders[count - 1].time, count)
  }
}

// Any gap in front of an order was collected before it was placed, so no gap counts as needed.
proof fn needs_add_up(queue: Queue, books: Ledger, minute: Int, count: Int) {
  require queue.is_from(books) and 0 <= count <= queue.orders.size
  require every i in 0..count { queue.orders[i].time <= minute }
  claim queue.orders[..count].sum(order => {
    if order.time <= minute { order.still_needs(books, minute) } else { 0 }
  }) == max(end_of(queue.orders, count) - logged(books.entries, :collected, minute), 0)

  decreases count

  if count > 0 {
    needs_add_up(queue, books, minute, count - 1)
    gap_was_collected(queue, books, count - 1)
  }
}

// The number of blocks that fills the first `count` orders.
pub spec fn end_of(orders: [Order], count: Int) -> Int {
  if 0 < count <= orders.size { orders[count - 1].ahead + orders[count - 1].kept } else { 0 }
}

proof fn gap_was_collected(queue: Queue, books: Ledger, index: Int) {
  require queue.is_from(books) and 0 <= index < queue.orders.size

  spec time = queue.orders[index].time
  claim queue.orders[index].ahead
    == max(end_of(queue.orders, index), logged(books.entries, :collected, time - 1))

  nothing_comes_early(queue, books, index, time - 1)
  if index == 0 or queue.orders[index - 1].time < time {
    requests_are_placed(queue, books, time - 1, index)
    last_order_ends_what_is_owed(queue, books, time - 1, index)
  }
}

pub proof fn filter_is_slice(orders: [Order], from: Int, to: Int, keep: fn(Order) -> Bool) {
  require 0 <= from <= to <= orders.size
  require every i in 0..orders.size { keep(orders[i]) == (from <= i < to) }
  claim orders.filter(keep) == orders[from..to]

  if orders.size > 0 {
    filter_is_slice(
      orders[..orders.size - 1],
      min(from, orders.size - 1),
      min(to, orders.size - 1),
      keep,
    )
  }
}

// `count` is the first step by which this many blocks have been collected.
proof fn collections_reach(books: Ledger, blocks: Int, count: Int, minute: Int) {
  require blocks > 0 and 0 <= count <= books.steps.size
  require count == 0 or books.steps[count - 1].totals.collected < blocks
  require count == books.steps.size or books.steps[count].totals.collected >= blocks
  claim (logged(books.entries, :collected, minute) >= blocks)
    == (count < books.steps.size and books.steps[count].time <= minute)
}

pub proof fn orders_have_rows(queue: Queue, books: Ledger) {
  require queue.is_from(books)
  claim every order in queue.orders {
    any entry in books.entries { entry.time == order.time }
  }
}
