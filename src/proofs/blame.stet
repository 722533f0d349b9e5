// Lemmas for the claims on blame.
part of blame

proof fn stands_still(books: Ledger, order: Order, from: Int, to: Int) {
  require from <= to and every entry in books.entries { not (from < entry.time <= to) }
  claim was_short(books, order, to) == was_short(books, order, from)
  claim order.still_needs(books, to) == order.still_needs(books, from)

  queue.needs_stand_still(books, order, from, to)
}

pub proof fn counts_stand_still(books: Ledger, line: Queue, from: Int, to: Int) {
  require line.is_from(books)
  require from <= to and every entry in books.entries { not (from < entry.time <= to) }
  claim short_count(books, line.orders, to) == short_count(books, line.orders, from)
  claim ice_there_count(books, line.orders, to) == ice_there_count(books, line.orders, from)

  prove every order in line.orders {
    (order.time <= to) == (order.time <= from)
      and was_short(books, order, to) == was_short(books, order, from)
      and had_ice_there(books, order, to) == had_ice_there(books, order, from)
  } by {
    stands_still(books, order, from, to)
  }
}

// The standing of the last step holds at this minute.
proof fn has_standing(
  books: Ledger,
  line: Queue,
  by_step: [Standing],
  place: Size,
  step_count: Int,
  minute: Minute,
) {
  require line.is_from(books) and standings.are_from(by_step, books, line)
  require place < line.orders.size and line.orders[place].time <= minute
  require 0 <= step_count <= books.steps.size
  require every i in 0..books.steps.size { (books.steps[i].time <= minute) == (i < step_count) }
  claim step_count > 0
  claim if not line.orders[place].has_ended(minute) {
    was_short(books, line.orders[place], minute) == (by_step[step_count - 1].covered <= place)
  }

  spec time = books.steps[step_count - 1].time
  stands_still(books, line.orders[place], time, minute)
}

// The first `ended` waits to end have their times in `times`, and the rest have theirs in `spent`.
spec fn is_counted(
  books: Ledger,
  line: Queue,
  spent: Sums,
  elapsed: Int,
  times: [Int],
  ended: Int,
  minute: Int,
) -> Bool {
  0 <= ended <= line.endings.size
    and times.size == line.orders.size
    and every k, ending in line.endings {
      ending.place < line.orders.size
        and if k < ended {
          ending.time <= minute
            and times[ending.place] == minutes_ice_there(books, line.orders[ending.place], minute)
        } else {
          elapsed - spent.sum_before(ending.place + 1)
            == minutes_ice_there(books, line.orders[ending.place], minute)
        }
    }
    and every place, order in line.orders {
      order.ended is not none
        or elapsed - spent.sum_before(place + 1) == minutes_ice_there(books, order, minute)
    }
}

proof fn one_more_step(books: Ledger, line: Queue, by_step: [Standing], place: Size, index: Size) {
  require line.is_from(books) and standings.are_from(by_step, books, line)
  require place < line.orders.size and index + 1 < books.steps.size

  spec order = line.orders[place]
  spec from = books.steps[index].time
  spec to = books.steps[index + 1].time
  claim minutes_ice_there(books, order, to)
    == minutes_ice_there(books, order, from)
      + if not order.has_ended(from) and place < by_step[index].covered { to - from } else { 0 }

  steady_wait(books, order, from, to)
}

// No wait ends after the last row.
proof fn endings_are_logged(books: Ledger, line: Queue) {
  require line.is_from(books)
  claim every ending in line.endings {
    books.steps.last() is some(last) and ending.time <= last.time
  } by {
    spec order = line.orders[ending.place]
    prove order.is_from(books)
    spec last = books.steps[books.steps.size - 1].time
    if last < ending.time { stands_still(books, order, last, ending.time) }
  }
}

// Of the first `count` orders, the last one that needs anything is short if any is.
proof fn some_order_is_short(books: Ledger, line: Queue, minute: Int, count: Int) {
  require line.is_from(books) and 0 <= count <= line.orders.size
  require every i in 0..count { line.orders[i].time <= minute }
  claim (any i in 0..count { was_short(books, line.orders[i], minute) })
    == (queue.needs_of(line.orders[..count], books, minute)
      > max(in_stock(books.entries, minute), 0))
  decreases count

  if count > 0 {
    some_order_is_short(books, line, minute, count - 1)
    queue.needs_with_those_ahead_add_up(line, books, count - 1, minute)
    queue.needs_are_positive(books, line.orders[count - 1], minute)
  }
}

// Each minute adds one to the wait of every crew that's waiting.
pub proof fn one_more_minute(books: Ledger, orders: [Order], until: Int) {
  claim orders.sum(order => minutes_short(books, order, until))
    == orders.sum(order => minutes_short(books, order, until - 1))
      + short_count(books, orders, until - 1)
  claim orders.sum(order => minutes_ice_there(books, order, until))
    == orders.sum(order => minutes_ice_there(books, order, until - 1))
      + ice_there_count(books, orders, until - 1)

  if orders.size > 0 { one_more_minute(books, orders[..orders.size - 1], until) }
}

// By the last row of the logs, a wait has run from its request to its end, or else to that row.
pub proof fn whole_wait(books: Ledger, line: Queue, place: Size, last: Minute) {
  require line.is_from(books) and place < line.orders.size and books.entries.last()?.time == last

  spec order = line.orders[place]
  claim minutes_ice_there(books, order, last) + minutes_short(books, order, last)
    == (order.ended else last) - order.time

  endings_are_logged(books, line)
  queue.ended_were_placed(line, books, order.ended else last)
  prove every minute in order.time..last {
    (order.still_needs(books, minute) > 0) == (minute < (order.ended else last))
  }

  wait_stops(books, order, order.ended else last, last)
}
