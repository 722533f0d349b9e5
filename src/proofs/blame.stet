// Lemmas for the claims on blame.
part of blame

proof fn stands_still(books: Ledger, order: Order, from: Int, to: Int) {
  require from <= to and every entry in books.entries { not (from < entry.time <= to) }
  claim was_short(books, order, to) == was_short(books, order, from)
  claim order.still_needs(books, to) == order.still_needs(books, from)

  needs_stand_still(books, order, from, to)
}

pub proof fn counts_stand_still(books: Ledger, queue: Queue, from: Int, to: Int) {
  require queue.is_from(books)
  require from <= to and every entry in books.entries { not (from < entry.time <= to) }
  claim short_count(books, queue.orders, to) == short_count(books, queue.orders, from)
  claim ice_there_count(books, queue.orders, to) == ice_there_count(books, queue.orders, from)

  prove every order in queue.orders {
    (order.time <= to) == (order.time <= from)
      and was_short(books, order, to) == was_short(books, order, from)
      and had_ice_there(books, order, to) == had_ice_there(books, order, from)
  } by {
    stands_still(books, order, from, to)
  }
}

// The standing of the last step holds at this minute.
proof fn has_standing(history: History, place: Size, step_count: Int, minute: Minute) {
  require place < history.queue.orders.size and history.queue.orders[place].time <= minute
  require 0 <= step_count <= history.books.steps.size
  require every i in 0..history.books.steps.size {
    (history.books.steps[i].time <= minute) == (i < step_count)
  }

  claim step_count > 0
  claim was_short(history.books, history.queue.orders[place], minute)
    == history.standings[step_count - 1].leaves_short(history.queue, place, minute)

  spec time = history.books.steps[step_count - 1].time
  stands_still(history.books, history.queue.orders[place], time, minute)
}

// The first `ended` waits to end have their times in `times`, and the rest have theirs in `spent`.
spec fn is_counted(
  history: History,
  spent: Sums,
  elapsed: Int,
  times: [Int],
  ended: Int,
  minute: Int,
) -> Bool {
  History { books, queue, .. } = history
  0 <= ended <= queue.endings.size
    and times.size == queue.orders.size
    and every k, ending in queue.endings {
      ending.place < queue.orders.size
        and if k < ended {
          ending.time <= minute
            and times[ending.place] == minutes_ice_there(books, queue.orders[ending.place], minute)
        } else {
          elapsed - spent.sum_before(ending.place + 1)
            == minutes_ice_there(books, queue.orders[ending.place], minute)
        }
    }
    and every place, order in queue.orders {
      order.ended is not none
        or elapsed - spent.sum_before(place + 1) == minutes_ice_there(books, order, minute)
    }
}

proof fn one_more_step(history: History, place: Size, index: Size) {
  require place < history.queue.orders.size and index + 1 < history.books.steps.size

  spec order = history.queue.orders[place]
  spec from = history.books.steps[index].time
  spec to = history.books.steps[index + 1].time
  claim minutes_ice_there(history.books, order, to)
    == minutes_ice_there(history.books, order, from)
      + if not order.has_ended(from) and place < history.standings[index].covered {
        to - from
      } else {
        0
      }

  steady_wait(history.books, order, from, to)
}

// No wait ends after the last row.
proof fn endings_are_logged(history: History) {
  claim every ending in history.queue.endings {
    history.books.steps.last() is some(last) and ending.time <= last.time
  } by {
    spec order = history.queue.orders[ending.place]
    prove order.is_from(history.books)
    spec last = history.books.steps[history.books.steps.size - 1].time
    if last < ending.time { stands_still(history.books, order, last, ending.time) }
  }
}

// Of the first `count` orders, the last one that needs anything is short if any is.
proof fn some_order_is_short(books: Ledger, queue: Queue, minute: Int, count: Int) {
  require queue.is_from(books) and 0 <= count <= queue.orders.size
  require every i in 0..count { queue.orders[i].time <= minute }
  claim (any i in 0..count { was_short(books, queue.orders[i], minute) })
    == (needs_of(queue.orders[..count], books, minute) > max(in_stock(books.entries, minute), 0))
  decreases count

  if count > 0 {
    some_order_is_short(books, queue, minute, count - 1)
    needs_with_those_ahead_add_up(queue, books, count - 1, minute)
    needs_are_positive(books, queue.orders[count - 1], minute)
  }
}

// Each minute adds one to the wait of every crew that's waiting.
pub proof fn one_more_minute(books: Ledger, orders: [Order], until: Int) {
  claim orders.sum(order => minutes_short(books, order, until))
    == orders.sum(order => minutes_short(books, order, until - 1))
      + short_count(books, orders, until - 1)
  claim orders.sum(order => minutes_ice_there(books, order, until))
    == orders.sum(order => minutes_ice_there(books, order, until - 1))
      + ice_there_count(books, orders, until - 1)

  if orders.size > 0 { one_more_minute(books, orders[..orders.size - 1], until) }
}

// By the last row of the logs, a wait has run from its request to its end, or else to that row.
pub proof fn whole_wait(history: History, place: Size, last: Minute) {
  require place < history.queue.orders.size and history.books.entries.last()?.time == last

  spec order = history.queue.orders[place]
  claim minutes_ice_there(history.books, order, last) + minutes_short(history.books, order, last)
    == (order.ended else last) - order.time

  endings_are_logged(history)
  ended_were_placed(history.queue, history.books, order.ended else last)
  prove every minute in order.time..last {
    (order.still_needs(history.books, minute) > 0) == (minute < (order.ended else last))
  }

  wait_stops(history.books, order, order.ended else last, last)
}

// `until` is when the wait ended, unless that's after this minute.
proof fn wait_stops(books: Ledger, order: Order, until: Int, minute: Int) {
  require order.time <= until <= minute
  require every each in order.time..minute {
    (order.still_needs(books, each) > 0) == (each < until)
  }

  claim minutes_short(books, order, minute) == minutes_short(books, order, until)
  claim minutes_waiting(books, order, minute) == until - order.time
  claim 0 <= minutes_short(books, order, minute) <= until - order.time
  decreases minute - order.time

  if minute > order.time { wait_stops(books, order, min(until, minute - 1), minute - 1) }
}

// Between two steps, an order is short for every minute or for none.
proof fn steady_stretch(books: Ledger, order: Order, step_count: Size, from: Int, to: Int) {
  require order.time <= from <= to and step_count <= books.steps.size
  require every i in 0..books.steps.size {
    if i < step_count { books.steps[i].time <= from } else { books.steps[i].time >= to }
  }

  claim minutes_short(books, order, to)
    == minutes_short(books, order, from) + (to - from) * Int(was_short(books, order, from))
  decreases to - from

  if from < to {
    steady_stretch(books, order, step_count, from, to - 1)
    stands_still(books, order, from, to - 1)
  }
}

// Between two rows, an order has its ice there for every minute or for none.
proof fn steady_wait(books: Ledger, order: Order, from: Int, to: Int) {
  require from <= to
  require not (from < order.time < to)
    and every entry in books.entries { not (from < entry.time < to) }
  claim minutes_ice_there(books, order, to)
    == minutes_ice_there(books, order, from)
      + if had_ice_there(books, order, from) { to - from } else { 0 }
  decreases to - from

  if from < to {
    steady_wait(books, order, from, to - 1)
    stands_still(books, order, from, to - 1)
  }
}

// Some waiting order is short exactly when more is owed than the store holds.
pub proof fn short_when_owed(queue: Queue, books: Ledger, minute: Int) {
  require queue.is_from(books)
  claim (short_count(books, queue.orders, minute) > 0)
    == (owed(books.entries, books.cuts, minute) > max(in_stock(books.entries, minute), 0))

  spec count = queue.orders.partition_point(order => order.time <= minute)
  placed_orders_need_what_is_owed(queue, books, minute, count)
  some_order_is_short(books, queue, minute, count)
}
