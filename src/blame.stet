// Splits a crew's wait into the time when ice was short and the time when it was there.
part proofs/blame

import ./clock { Minute }
import ./history { History }
import ./ledger { Ledger, in_stock, owed }
import ./queue {
  Order, Queue, ended_were_placed, needs_are_positive, needs_of, needs_stand_still,
  needs_with_those_ahead_add_up, placed_orders_need_what_is_owed,
}
import ./sums { Sums }

// An order is short of ice while the stock can't cover the rest of it, after the orders ahead.
pub spec fn was_short(books: Ledger, order: Order, minute: Int) -> Bool {
  order.still_needs(books, minute) > 0
    and in_stock(books.entries, minute) < order.needs_with_those_ahead(books, minute)
}

pub spec fn had_ice_there(books: Ledger, order: Order, minute: Int) -> Bool {
  order.time <= minute
    and order.still_needs(books, minute) > 0
    and not was_short(books, order, minute)
}

// How many crews are short of ice at the end of a minute, order by order.
pub spec fn short_count(books: Ledger, orders: [Order], minute: Int) -> Int {
  orders.count(order => order.time <= minute and was_short(books, order, minute))
}

pub spec fn ice_there_count(books: Ledger, orders: [Order], minute: Int) -> Int {
  orders.count(order => had_ice_there(books, order, minute))
}

pub spec fn minutes_short(books: Ledger, order: Order, until: Int) -> Int {
  decreases max(until - order.time, 0)

  if until <= order.time { return 0 }
  minutes_short(books, order, until - 1) + Int(was_short(books, order, until - 1))
}

spec fn minutes_waiting(books: Ledger, order: Order, until: Int) -> Int {
  decreases max(until - order.time, 0)

  if until <= order.time { return 0 }
  minutes_waiting(books, order, until - 1) + Int(order.still_needs(books, until - 1) > 0)
}

pub spec fn minutes_ice_there(books: Ledger, order: Order, until: Int) -> Int {
  minutes_waiting(books, order, until) - minutes_short(books, order, until)
}

// Whether the order at this place is waiting, and short of ice, at the end of a minute.
pub fn is_short(history: History, place: Size, minute: Minute) -> Bool {
  require place < history.queue.orders.size and history.queue.orders[place].time <= minute
  claim result == was_short(history.books, history.queue.orders[place], minute)

  step_count = history.books.steps_by(minute)
  proof has_standing(history, place, step_count, minute)
  history.standings[step_count - 1].leaves_short(history.queue, place, minute)
}

// The place of the first order that's short of ice at the end of a minute.
pub fn first_short(history: History, minute: Minute) -> Size? {
  claim result == history.queue.orders.find_where(
    order => order.time <= minute and was_short(history.books, order, minute)
  )

  History { books, queue, .. } = history
  step_count = books.steps_by(minute)
  prove every place, order in queue.orders {
    if order.time <= minute {
      step_count > 0
        and was_short(books, order, minute)
          == history.standings[step_count - 1].leaves_short(queue, place, minute)
    }
  } by {
    has_standing(history, place, step_count, minute)
  }

  standing = try history.standings.get(step_count - 1)
  for place in standing.covered..queue.placed_by(minute) {
    if standing.leaves_short(queue, place, minute) { return place }
  }

  none
}

// `ice_there` is the rest of the wait, which may have gone on loading, paying or turning up.
pub data Wait { short: Int, ice_there: Int }

pub fn Wait.minutes(self) -> Int { @short + @ice_there }

// The wait as the screen shows it at this minute. It stops when the order needs nothing more.
pub fn wait_at(history: History, place: Size, minute: Minute) -> Wait {
  require place < history.queue.orders.size
  claim result.short == minutes_short(history.books, history.queue.orders[place], minute)
  claim result.short + result.ice_there
    == minutes_waiting(history.books, history.queue.orders[place], minute)
  claim result.short >= 0 and result.ice_there >= 0

  order = history.queue.orders[place]
  until = min(order.ended else minute, minute)
  short = short_until(history, place, until)
  proof wait_stops(history.books, order, until, minute)
  Wait { short, ice_there: until - order.time - short }
}

// The time short of ice from the request until this minute begins, while the order is waiting.
fn short_until(history: History, place: Size, until: Minute) -> Int {
  require place < history.queue.orders.size and history.queue.orders[place].time <= until
  proved require history.queue.orders[place].ended is none
    or until <= (history.queue.orders[place].ended else until)
  claim result == minutes_short(history.books, history.queue.orders[place], until)

  History { books, queue, .. } = history
  order = queue.orders[place]
  var short = 0, from = order.time, step_count = books.steps_by(order.time)
  while from < until {
    invariant from == until
      or every i in 0..books.steps.size { (books.steps[i].time <= from) == (i < step_count) }

    to = if books.steps.get(step_count) is some(next) { min(next.time, until) } else { until }

    proof steady_stretch(books, order, step_count, from, to)
    proof has_standing(history, place, step_count, from)
    if history.standings[step_count - 1].leaves_short(queue, place, from) { short += to - from }
    from = to
    if from < until { step_count += 1 }
  }

  short
}

// Each order's time with its ice there, by the last row of the logs. To call `wait_at` for every
// order would walk a long queue's steps once for each, and this walks them once in all.
pub fn ice_there_by_order(history: History) -> List<Int> {
  claim result.size == history.queue.orders.size
  claim if history.books.entries.last() is some(last) {
    every i, order in history.queue.orders {
      result[i] == minutes_ice_there(history.books, order, last.time)
    }
  }

  History { books, queue, .. } = history

  // `spent` has the minutes in which the stock covered just so many orders. So an order has had its
  // ice there for all the time so far, except what's there up to its place.
  var spent = Sums.new(queue.orders.size + 1), elapsed = 0
  var times = List.filled(queue.orders.size, 0), ended = 0
  for index, step in books.steps {
    // A wait's time is taken from `spent` as it ends, so that later steps don't add to it.
    invariant books.steps.is_empty()
      or is_counted(
        history,
        spent,
        elapsed,
        times,
        ended,
        books.steps[min(index, books.steps.size - 1)].time,
      )
    invariant index == 0 or every k in ended..queue.endings.size {
      queue.endings[k].time > books.steps[index - 1].time
    }

    while queue.endings.get(ended) is some(ending) and ending.time <= step.time {
      invariant is_counted(history, spent, elapsed, times, ended, step.time)

      times[ending.place] = elapsed - spent.before(ending.place + 1)
      ended += 1
    }

    next = books.steps.get(index + 1) else continue
    spent.add(history.standings[index].covered, next.time - step.time)
    elapsed += next.time - step.time
    prove every place, order in queue.orders {
      minutes_ice_there(books, order, next.time)
        == minutes_ice_there(books, order, step.time)
          + if not order.has_ended(step.time) and place < history.standings[index].covered {
            next.time - step.time
          } else {
            0
          }
    } by {
      one_more_step(history, place, index)
    }
  }

  proof endings_are_logged(history)
  spec closed = times
  for place, order in queue.orders {
    invariant times.size == queue.orders.size and every i, each in queue.orders {
      times[i]
        == if i < place and each.ended is none {
          elapsed - spent.sum_before(i + 1)
        } else {
          closed[i]
        }
    }

    if order.ended is none { times[place] = elapsed - spent.before(place + 1) }
  }

  times
}

// A crew is never told that ice is short when there's enough for it and everyone ahead, even if the
// crews behind will go without. Nor is it told that its ice is there when the store is empty.
pub proof fn blame_is_fair(books: Ledger, queue: Queue, place: Size, minute: Int) {
  require queue.is_from(books) and place < queue.orders.size and queue.orders[place].time <= minute

  spec order = queue.orders[place]
  spec stock = in_stock(books.entries, minute)
  spec owed_ahead = queue.orders[..place].sum(ahead => ahead.still_needs(books, minute))
  spec still_needs = order.still_needs(books, minute)
  claim if stock >= owed_ahead + still_needs { not was_short(books, order, minute) }
  claim if still_needs > 0 and stock < still_needs { was_short(books, order, minute) }

  needs_with_those_ahead_add_up(queue, books, place, minute)
}
