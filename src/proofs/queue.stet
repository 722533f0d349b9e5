// Lemmas for the claims on the queue.
part of queue

proof fn unrequested_grows(books: Ledger, from: Int, to: Int) {
  require from <= to
  claim 0
    <= unrequested(books.entries, books.cuts, from)
    <= unrequested(books.entries, books.cuts, to)
  decreases to - from

  unrequested_is_positive(books, from)
  if from < to { unrequested_grows(books, from, to - 1) }
}

proof fn unrequested_is_positive(books: Ledger, minute: Int) {
  claim unrequested(books.entries, books.cuts, minute) >= 0
  decreases if books.entries.is_empty() { 0 } else { max(minute + 1 - books.entries[0].time, 0) }

  if not books.entries.is_empty() and minute >= books.entries[0].time {
    unrequested_is_positive(books, minute - 1)
  }
}

// The blocks that an order doesn't keep are canceled by this minute or after it.
pub proof fn order_is_split(books: Ledger, order: Order, minute: Int) {
  require order.row < books.entries.size and books.entries[order.row].kind is :requested
  claim order.has_canceled(books, minute) + order.to_be_canceled(books, minute)
    == cut_in(books.cuts, order.row)
  claim order.has_canceled(books, minute) >= 0 and order.to_be_canceled(books, minute) >= 0
  claim minute >= books.entries[order.row].time or order.has_canceled(books, minute) == 0
}

proof fn cuts_are_over(books: Ledger, order: Order, minute: Int) {
  claim order.to_be_canceled(books, minute) >= 0
  claim (order.to_be_canceled(books, minute) == 0)
    == every cut in books.cuts { cut.request != order.row or cut.time <= minute }
}

// The row after that of the last of the first `count` orders.
spec fn row_after(orders: [Order], count: Int) -> Int {
  if 0 < count <= orders.size { orders[count - 1].row + 1 } else { 0 }
}

// Every cut is some order's, so adding them up by order or by row comes to the same.
proof fn cuts_add_up(queue: Queue, books: Ledger, minute: Int, count: Int) {
  require queue.is_from(books) and 0 <= count <= queue.orders.size
  claim queue.orders[..count].sum(order => order.to_be_canceled(books, minute))
    == later_cuts_before(books.cuts, row_after(queue.orders, count), minute)
  decreases count

  if count > 0 {
    cuts_add_up(queue, books, minute, count - 1)
    spec order = queue.orders[count - 1]
    spec from = row_after(queue.orders, count - 1)
    prove from <= order.row and every cut in books.cuts { not (from <= cut.request < order.row) }
  }
}

proof fn cuts_are_placed(queue: Queue, books: Ledger, minute: Int, count: Int) {
  require queue.is_from(books) and queue.is_placed(count, minute)
  claim every cut in books.cuts {
    (cut.request < row_after(queue.orders, count)) == (cut.asked <= minute)
  }
}

proof fn all_blocks_are_placed(queue: Queue, books: Ledger, minute: Int, count: Int) {
  require queue.is_from(books) and queue.is_placed(count, minute)
  claim queue.orders[..count].sum(order => Int(order.blocks))
    == logged(books.entries, :requested, minute)

  prove queue.orders[..count].sum(order => Int(order.blocks))
    == queue.orders.sum(order => if order.time <= minute { order.blocks } else { 0 })
  prove logged(books.entries, :requested, minute)
    == books.entries
      .filter(entry => entry.kind is :requested and entry.blocks > 0)
      .map(entry => (entry.time, entry.blocks, entry.crew))
      .sum(row => if row.0 <= minute { row.1 } else { 0 })
}

proof fn requests_are_placed(queue: Queue, books: Ledger, minute: Int, count: Int) {
  require queue.is_from(books) and queue.is_placed(count, minute)
  claim kept_in(queue.orders[..count]) == ledger.kept(books.entries, books.cuts, minute)

  // Before the first row, all that will ever be canceled is still to come.
  spec start = (books.entries.first()?.time else 0) - 1
  all_blocks_are_placed(queue, books, minute, count)
  cuts_add_up(queue, books, start, count)
  cuts_are_placed(queue, books, minute, count)
  prove later_cuts_before(books.cuts, row_after(queue.orders, count), start)
    == books.cuts.sum(cut => if cut.asked <= minute { cut.blocks } else { 0 })
  prove every order in queue.orders {
    order.kept == order.blocks - order.to_be_canceled(books, start)
  } by {
    order_is_split(books, order, start)
  }
}

// What's to be collected runs up to the end of the last order that has been placed.
proof fn last_order_ends_what_is_owed(queue: Queue, books: Ledger, minute: Int, count: Int) {
  require queue.is_from(books) and queue.is_placed(count, minute)

  claim ledger.to_be_collected(books.entries, books.cuts, minute)
    == max(end_of(queue.orders, count) - logged(books.entries, :collected, minute), 0)

  if count > 0 {
    // Nothing has been requested since the last order, so what's owed has only gone down.
    spec time = queue.orders[count - 1].time
    ahead_is_counted(queue, books, count - 1)
    prove every between in time..=minute {
      ledger.kept(books.entries, books.cuts, between) == kept_in(queue.orders[..count])
    } by {
      requests_are_placed(queue, books, between, count)
    }
  } else {
    prove every between in (books.entries.first()?.time else 0) - 1..=minute {
      ledger.kept(books.entries, books.cuts, between) == 0
    } by {
      requests_are_placed(queue, books, between, count)
    }
  }
}

proof fn ahead_is_counted(queue: Queue, books: Ledger, index: Int) {
  require queue.is_from(books) and 0 <= index < queue.orders.size
  claim queue.orders[index].ahead
    == kept_in(queue.orders[..index])
      + unrequested(books.entries, books.cuts, queue.orders[index].time - 1)
  claim kept_in(queue.orders[..index + 1])
    == kept_in(queue.orders[..index]) + queue.orders[index].kept
}

// Any gap in front of an order was collected before it was placed, so no gap counts as needed.
proof fn needs_add_up(queue: Queue, books: Ledger, minute: Int, count: Int) {
  require queue.is_from(books) and 0 <= count <= queue.orders.size
  require every i in 0..count { queue.orders[i].time <= minute }
  claim queue.orders[..count].sum(order => order.to_be_collected(books, minute))
    == max(end_of(queue.orders, count) - logged(books.entries, :collected, minute), 0)

  decreases count

  if count > 0 {
    needs_add_up(queue, books, minute, count - 1)
    gap_was_collected(queue, books, count - 1)
  }
}

pub spec fn needs_of(orders: [Order], books: Ledger, minute: Int) -> Int {
  orders.sum(order => order.still_needs(books, minute))
}

proof fn needs_are_split(orders: [Order], books: Ledger, minute: Int) {
  claim needs_of(orders, books, minute)
    == orders.sum(order => order.to_be_collected(books, minute))
      + orders.sum(order => order.to_be_canceled(books, minute))
}

pub proof fn needs_with_those_ahead_add_up(queue: Queue, books: Ledger, place: Int, minute: Int) {
  require queue.is_from(books)
    and 0 <= place < queue.orders.size
    and queue.orders[place].time <= minute
  claim queue.orders[place].needs_with_those_ahead(books, minute)
    == needs_of(queue.orders[..place + 1], books, minute)

  needs_add_up(queue, books, minute, place + 1)
  cuts_add_up(queue, books, minute, place + 1)
  needs_are_split(queue.orders[..place + 1], books, minute)
}

pub proof fn placed_orders_need_what_is_owed(queue: Queue, books: Ledger, minute: Int, count: Int) {
  require queue.is_from(books) and queue.is_placed(count, minute)
  claim owed(books.entries, books.cuts, minute) == needs_of(queue.orders[..count], books, minute)

  last_order_ends_what_is_owed(queue, books, minute, count)
  needs_add_up(queue, books, minute, count)
  cuts_add_up(queue, books, minute, count)
  cuts_are_placed(queue, books, minute, count)
  needs_are_split(queue.orders[..count], books, minute)
}

pub proof fn needs_are_positive(books: Ledger, order: Order, minute: Int) {
  claim 0 <= order.still_needs(books, minute) <= order.needs_with_those_ahead(books, minute)
}

// An order's wait has ended just when it needs nothing, which is never before it's placed.
pub proof fn ended_were_placed(queue: Queue, books: Ledger, minute: Minute) {
  require queue.is_from(books)
  claim every place, order in queue.orders {
    order.has_ended(minute) == (order.still_needs(books, minute) <= 0)
      and (order.time <= minute or not order.has_ended(minute))
  } by {
    order_is_split(books, order, minute)
    if minute < order.time { nothing_comes_early(queue, books, place, minute) }
  }
}

// Of the first `end` orders, which have been placed, those that haven't ended are waiting.
pub proof fn count_waiting(queue: Queue, books: Ledger, minute: Minute, end: Size) {
  require queue.is_from(books) and end <= queue.orders.size
  require every i in 0..end { queue.orders[i].time <= minute }
  claim queue.orders[..end].count(order => order.is_waiting(books, minute))
    == end - ended_before(queue.endings, end, minute)

  ended_were_placed(queue, books, minute)
  prove ended_before(queue.endings, end, minute)
    == queue.orders[..end].count(order => order.has_ended(minute))
}

// The number of blocks that fills the first `count` orders.
pub spec fn end_of(orders: [Order], count: Int) -> Int {
  if 0 < count <= orders.size { orders[count - 1].ahead + orders[count - 1].kept } else { 0 }
}

proof fn gap_was_collected(queue: Queue, books: Ledger, index: Int) {
  require queue.is_from(books) and 0 <= index < queue.orders.size

  spec time = queue.orders[index].time
  claim queue.orders[index].ahead
    == max(end_of(queue.orders, index), logged(books.entries, :collected, time - 1))

  nothing_comes_early(queue, books, index, time - 1)
  if index == 0 or queue.orders[index - 1].time < time {
    requests_are_placed(queue, books, time - 1, index)
    last_order_ends_what_is_owed(queue, books, time - 1, index)
  }
}

pub proof fn count_all_waiting(
  queue: Queue,
  books: Ledger,
  minute: Minute,
  placed: Size,
  ended: Int,
) {
  require queue.is_from(books) and queue.is_placed(placed, minute)
  require 0 <= ended <= queue.endings.size
  require every i, ending in queue.endings { (ending.time <= minute) == (i < ended) }
  claim queue.orders.count(order => order.is_waiting(books, minute)) == placed - ended

  count_waiting(queue, books, minute, placed)
  ended_were_placed(queue, books, minute)
  prove ended_before(queue.endings, placed, minute) == ended
}

// `count` is the first step by which this many blocks have been collected.
proof fn collections_reach(books: Ledger, blocks: Int, count: Int, minute: Int) {
  require blocks > 0 and 0 <= count <= books.steps.size
  require count == 0 or books.steps[count - 1].totals.collected < blocks
  require count == books.steps.size or books.steps[count].totals.collected >= blocks
  claim (logged(books.entries, :collected, minute) >= blocks)
    == (count < books.steps.size and books.steps[count].time <= minute)
}

pub proof fn orders_have_rows(queue: Queue, books: Ledger) {
  require queue.is_from(books)
  claim every order in queue.orders {
    any entry in books.entries { entry.time == order.time }
  }
}

proof fn none_waiting(queue: Queue, books: Ledger, minute: Int, from: Int, to: Int) {
  require 0 <= from <= to <= queue.orders.size
  require every i in from..to { not queue.orders[i].is_waiting(books, minute) }
  claim waiting_before(queue, books, minute, to) == waiting_before(queue, books, minute, from)
  decreases to - from

  if from < to { none_waiting(queue, books, minute, from, to - 1) }
}

proof fn waiting_grows(queue: Queue, books: Ledger, minute: Int, from: Int, to: Int) {
  require 0 <= from <= to
  claim waiting_before(queue, books, minute, from)
    .is_prefix_of(waiting_before(queue, books, minute, to))
  decreases to - from

  if from < to { waiting_grows(queue, books, minute, from, to - 1) }
}

// Whether an order is waiting, and what it needs, stand still while there are no rows.
pub proof fn needs_stand_still(books: Ledger, order: Order, from: Int, to: Int) {
  require from <= to and every entry in books.entries { not (from < entry.time <= to) }
  claim order.still_needs(books, to) == order.still_needs(books, from)
  claim order.needs_with_those_ahead(books, to) == order.needs_with_those_ahead(books, from)

  prove every cut in books.cuts { (cut.time > from) == (cut.time > to) }
}
