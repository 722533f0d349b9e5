// Splits a crew's wait into the time when ice was short and the time when it was there.
import ./clock { Minute }
import ./ledger { Ledger, Totals, logged }
import ./log { Entry }
import ./queue { Order, Queue }

// An order is short of ice while the stock can't cover the rest of it, after the orders ahead.
pub fn is_short(order: Order, totals: Totals) -> Bool {
  not order.is_filled(totals) and totals.stock() < order.end() - totals.collected
}

// A crew is never told that ice is short when there's enough for it and everyone ahead, even if the
// crews behind will go without. Nor is it told that its ice is there when the store is empty.
pub proof fn blame_is_fair(order: Order, totals: Totals) {
  spec owed_ahead = max(order.ahead - totals.collected, 0)
  spec still_needs = order.blocks - order.received(totals)
  claim if totals.stock() >= owed_ahead + still_needs { not is_short(order, totals) }
  claim if still_needs > 0 and totals.stock() < still_needs { is_short(order, totals) }
}

// The same rule, read straight from the rows of the log.
spec fn was_short(entries: [Entry], order: Order, minute: Int) -> Bool {
  collected = logged(entries, :collected, minute)
  stock = logged(entries, :made, minute) - collected - logged(entries, :discarded, minute)
  still_owed = order.ahead + order.blocks - collected
  still_owed > 0 and stock < still_owed
}

spec fn minutes_short(entries: [Entry], order: Order, until: Int) -> Int {
  decreases max(until - order.time, 0)

  if until <= order.time { return 0 }
  minutes_short(entries, order, until - 1) + Int(was_short(entries, order, until - 1))
}

// `ice_there` is the rest of the wait, which may have gone on loading, paying or turning up.
pub data Wait { short: Int, ice_there: Int }

pub fn Wait.minutes(self) -> Int { @short + @ice_there }

// The wait from the request until this minute begins.
pub fn wait_until(books: Ledger, order: Order, until: Minute) -> Wait {
  require order.time <= until
  claim result.short == minutes_short(books.entries, order, until)
  claim result.short + result.ice_there == until - order.time

  var short = 0, from = order.time, step_count = books.steps_by(order.time)
  while from < until {
    invariant from == until
      or every i in 0..books.steps.size { (books.steps[i].time <= from) == (i < step_count) }
    invariant short == minutes_short(books.entries, order, from)

    to = if books.steps.get(step_count) is some(next) { min(next.time, until) } else { until }
    totals = books.totals_after(step_count)
    proof steady_stretch(books, order, step_count, from, to)
    if is_short(order, totals) { short += to - from }
    from = to
    if from < until { step_count += 1 }
  }

  Wait { short, ice_there: until - order.time - short }
}

// Between two steps, an order is short for every minute or for none.
proof fn steady_stretch(books: Ledger, order: Order, step_count: Size, from: Int, to: Int) {
  require order.time <= from <= to and step_count <= books.steps.size
  require every i in 0..books.steps.size {
    if i < step_count { books.steps[i].time <= from } else { books.steps[i].time >= to }
  }

  claim minutes_short(books.entries, order, to)
    == minutes_short(books.entries, order, from)
      + (to - from) * Int(was_short(books.entries, order, from))
  decreases to - from

  if from < to { steady_stretch(books, order, step_count, from, to - 1) }
}

// How many crews are short of ice, when the totals are those of this minute.
pub fn crews_short(line: Queue, totals: Totals, minute: Minute) -> Int {
  covered = line.filled_by(totals.collected + max(totals.stock(), 0))
  max(line.placed_by(minute) - covered, 0)
}
