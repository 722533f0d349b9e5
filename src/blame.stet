// Splits a crew's wait into the time when ice was short and the time when it was there.
import ./clock { Minute }
import ./ledger { Ledger, Step, Totals, in_stock, logged, owed }
import ./log { Entry }
import ./queue { Order, Queue }

// An order is short of ice while the stock can't cover the rest of it, after the orders ahead.
pub fn is_short(order: Order, totals: Totals) -> Bool {
  totals.collected < order.end() and totals.stock() < order.end() - totals.collected
}

// A crew is never told that ice is short when there's enough for it and everyone ahead, even if the
// crews behind will go without. Nor is it told that its ice is there when the store is empty.
pub proof fn blame_is_fair(order: Order, totals: Totals) {
  spec owed_ahead = max(order.ahead - totals.collected, 0)
  spec still_needs = order.blocks - order.received(totals)
  claim if totals.stock() >= owed_ahead + still_needs { not is_short(order, totals) }
  claim if still_needs > 0 and totals.stock() < still_needs { is_short(order, totals) }
}

// The same rule, read straight from the rows of the log.
pub spec fn was_short(entries: [Entry], order: Order, minute: Int) -> Bool {
  still_owed = order.ahead + order.blocks - logged(entries, :collected, minute)
  still_owed > 0 and in_stock(entries, minute) < still_owed
}

spec fn minutes_short(entries: [Entry], order: Order, until: Int) -> Int {
  decreases max(until - order.time, 0)

  if until <= order.time { return 0 }
  minutes_short(entries, order, until - 1) + Int(was_short(entries, order, until - 1))
}

spec fn minutes_waiting(entries: [Entry], order: Order, until: Int) -> Int {
  decreases max(until - order.time, 0)

  if until <= order.time { return 0 }
  minutes_waiting(entries, order, until - 1) + Int(order.still_needs(entries, until - 1) > 0)
}

pub spec fn minutes_ice_there(entries: [Entry], order: Order, until: Int) -> Int {
  minutes_waiting(entries, order, until) - minutes_short(entries, order, until)
}

// `ice_there` is the rest of the wait, which may have gone on loading, paying or turning up.
pub data Wait { short: Int, ice_there: Int }

pub fn Wait.minutes(self) -> Int { @short + @ice_there }

// The wait as the screen shows it at this minute. It stops when the order is filled.
pub fn wait_at(books: Ledger, order: Order, minute: Minute) -> Wait {
  claim result.short == minutes_short(books.entries, order, minute)
  claim result.short + result.ice_there == minutes_waiting(books.entries, order, minute)
  claim result.short >= 0 and result.ice_there >= 0

  until = min(order.ended else minute, minute)
  wait = wait_until(books, order, until)
  proof wait_stops(books.entries, order, until, minute)
  wait
}

// `until` is when the order was filled, unless that's after this minute.
proof fn wait_stops(entries: [Entry], order: Order, until: Int, minute: Int) {
  require order.time <= until <= minute
  require every each in order.time..minute {
    (order.still_needs(entries, each) > 0) == (each < until)
  }

  claim minutes_short(entries, order, minute) == minutes_short(entries, order, until)
  claim minutes_waiting(entries, order, minute) == until - order.time
  claim 0 <= minutes_short(entries, order, minute) <= until - order.time
  decreases minute - order.time

  if minute > order.time {
    wait_stops(entries, order, min(until, minute - 1), minute - 1)
  }
}

// The wait from the request until this minute begins.
fn wait_until(books: Ledger, order: Order, until: Minute) -> Wait {
  require order.time <= until
  claim result.short == minutes_short(books.entries, order, until)
  claim result.short + result.ice_there == until - order.time

  var short = 0, from = order.time, step_count = books.steps_by(order.time)
  while from < until {
    invariant from == until
      or every i in 0..books.steps.size { (books.steps[i].time <= from) == (i < step_count) }
    invariant short == minutes_short(books.entries, order, from)

    to = if books.steps.get(step_count) is some(next) { min(next.time, until) } else { until }
    totals = books.totals_after(step_count)
    proof steady_stretch(books, order, step_count, from, to)
    if is_short(order, totals) { short += to - from }
    from = to
    if from < until { step_count += 1 }
  }

  Wait { short, ice_there: until - order.time - short }
}

// Between two steps, an order is short for every minute or for none.
proof fn steady_stretch(books: Ledger, order: Order, step_count: Size, from: Int, to: Int) {
  require order.time <= from <= to and step_count <= books.steps.size
  require every i in 0..books.steps.size {
    if i < step_count { books.steps[i].time <= from } else { books.steps[i].time >= to }
  }

  claim minutes_short(books.entries, order, to)
    == minutes_short(books.entries, order, from)
      + (to - from) * Int(was_short(books.entries, order, from))
  decreases to - from

  if from < to { steady_stretch(books, order, step_count, from, to - 1) }
}

// Each order's time with its ice there, by the last row of the logs. To call `wait_at` for every
// order would walk a long queue's steps once for each, and this walks them once in all.
pub fn ice_there_by_order(books: Ledger, line: Queue) -> List<Int> {
  proved require line.is_from(books.entries)
  claim result.size == line.orders.size
  claim if books.entries.last() is some(last) {
    every i, order in line.orders {
      result[i] == minutes_ice_there(books.entries, order, last.time)
    }
  }

  proof queue.orders_have_rows(line, books.entries)

  // How much longer each order has had its ice there than the one before it.
  var gains = List.filled(line.orders.size + 1, 0)
  for index, step in books.steps {
    invariant books.steps.is_empty() or every i, order in line.orders {
      gains[..i + 1].sum() == minutes_ice_there(
        books.entries,
        order,
        books.steps[min(index, books.steps.size - 1)].time,
      )
    }

    next = books.steps.get(index + 1) else continue
    (front, end) = with_ice_there(line, books, step)
    add_to_range(edit gains, front, end, next.time - step.time)
    prove every i, order in line.orders {
      gains[..i + 1].sum() == minutes_ice_there(books.entries, order, next.time)
    } by {
      steady_wait(books.entries, order, step.time, next.time)
    }
  }

  var times = List<Int>(), minutes = 0
  for index in 0..line.orders.size {
    invariant minutes == gains[..index].sum()
    invariant times.size == index and every i, time in times { time == gains[..i + 1].sum() }

    minutes += gains[index]
    times.push(minutes)
  }

  times
}

// Adds to the running sum of `gains` at each place from `front` up to `end`.
fn add_to_range(edit gains: List<Int>, front: Size, end: Size, amount: Int) {
  require front <= end < gains.size
  claim gains.size == old gains.size
  claim every i in 0..gains.size {
    gains[..i + 1].sum() == (old gains)[..i + 1].sum() + if front <= i < end { amount } else { 0 }
  }

  gains[front] += amount
  gains[end] -= amount
}

// The range of the orders that are waiting with their ice there, from this step until the next.
fn with_ice_there(line: Queue, books: Ledger, step: Step) -> (Size, Size) {
  proved require ledger.agrees(step.totals, books.entries, step.time)
  claim result.0 <= result.1 <= line.orders.size
  claim every i, order in line.orders {
    (result.0 <= i < result.1) == had_ice_there(books.entries, order, step.time)
  }

  totals = step.totals
  covered = line.filled_by(totals.collected + max(totals.stock(), 0))
  end = min(covered, line.placed_by(step.time))
  (min(line.filled_by(totals.collected), end), end)
}

spec fn had_ice_there(entries: [Entry], order: Order, minute: Int) -> Bool {
  order.time <= minute
    and order.still_needs(entries, minute) > 0
    and not was_short(entries, order, minute)
}

// Between two rows, an order has its ice there for every minute or for none.
proof fn steady_wait(entries: [Entry], order: Order, from: Int, to: Int) {
  require from <= to
  require not (from < order.time < to) and every entry in entries { not (from < entry.time < to) }
  claim minutes_ice_there(entries, order, to)
    == minutes_ice_there(entries, order, from)
      + if had_ice_there(entries, order, from) { to - from } else { 0 }
  decreases to - from

  if from < to {
    steady_wait(entries, order, from, to - 1)
    ledger.nothing_changes(entries, from, to - 1)
  }
}

// How many crews are short of ice at the end of a minute, order by order.
pub spec fn short_count(entries: [Entry], orders: [Order], minute: Int) -> Int {
  orders.count(order => order.time <= minute and was_short(entries, order, minute))
}

// Some waiting order is short exactly when more is owed than the store holds.
pub proof fn short_when_owed(line: Queue, books: Ledger, minute: Int) {
  require line.is_from(books.entries)
  claim (short_count(books.entries, line.orders, minute) > 0)
    == (owed(books.entries, minute) > max(in_stock(books.entries, minute), 0))

  spec count = line.orders.partition_point(order => order.time <= minute)
  queue.last_order_ends_what_is_owed(line, books, minute, count)
}

pub fn crews_short(line: Queue, books: Ledger, minute: Minute) -> Int {
  claim result == short_count(books.entries, line.orders, minute)

  totals = books.at(minute)
  covered = line.filled_by(totals.collected + max(totals.stock(), 0))
  placed = line.placed_by(minute)
  proof queue.filter_is_slice(
    line.orders,
    min(covered, placed),
    placed,
    order => order.time <= minute and was_short(books.entries, order, minute),
  )
  max(placed - covered, 0)
}
