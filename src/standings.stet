// Goes through the season once, and works out who is short of ice after each of the ledger's steps.
part proofs/standings

import ./backlog { Backlog }
import ./blame { had_ice_there, ice_there_count, short_count }
import ./clock { Minute }
import ./ledger { Ledger, Step, in_stock }
import ./queue {
  Queue, ended_before, count_all_waiting, count_waiting, needs_are_positive,
  needs_with_those_ahead_add_up, placed_orders_need_what_is_owed,
}
import ./sums { Sums }

// The stock covers the first `covered` orders of the queue. `short` and `ice_there` count the crews
// that are waiting.
pub data Standing { covered: Size, short: Int, ice_there: Int }

// Whether the order at this place, which has been placed, is short of ice at the end of a minute in
// which this standing holds.
pub fn Standing.leaves_short(self, queue: Queue, place: Size, minute: Minute) -> Bool {
  @covered <= place and not queue.orders[place].has_ended(minute)
}

pub spec fn Standing.is_at(self, books: Ledger, queue: Queue, minute: Int) -> Bool {
  opaque

  @covered <= queue.orders.size
    and @short == short_count(books, queue.orders, minute)
    and @ice_there == ice_there_count(books, queue.orders, minute)
    and every place, order in queue.orders {
      if order.still_needs(books, minute) > 0 {
        (place < @covered) == had_ice_there(books, order, minute)
      }
    }
}

pub spec fn are_from(found: [Standing], books: Ledger, queue: Queue) -> Bool {
  found.size == books.steps.size
    and every i, standing in found { standing.is_at(books, queue, books.steps[i].time) }
}

pub fn find(books: Ledger, queue: Queue) -> List<Standing> {
  proved require queue.is_from(books)
  claim are_from(result, books, queue)

  // `gone` has a 1 at the place of each wait that has ended.
  var found = List<Standing>(), gone = Sums.new(queue.orders.size), ended = 0
  var backlog = Backlog.new(books)
  for index, step in books.steps {
    invariant index == books.steps.size
      or every i in 0..ended { queue.endings[i].time <= books.steps[index].time }
    invariant index == books.steps.size or backlog.is_by(books, books.steps[index].time)

    while queue.endings.get(ended) is some(ending) and ending.time <= step.time {
      gone.add(ending.place, 1)
      ended += 1
    }

    backlog.pass(books, step.time)
    placed = queue.placed_by(step.time)
    covered = covered_by(books, queue, placed, backlog, step)
    ice_there = covered - gone.before(covered)
    standing = Standing { covered, short: placed - ended - ice_there, ice_there }
    proof counts_follow(books, queue, gone, ended, placed, standing, step.time)
    found.push(standing)
  }

  found
}

spec fn is_covered(books: Ledger, queue: Queue, placed: Int, covered: Int, minute: Int) -> Bool {
  0 <= covered <= placed <= queue.orders.size and every i in 0..placed {
    (i < covered)
      == (queue.orders[i].needs_with_those_ahead(books, minute)
        <= max(in_stock(books.entries, minute), 0))
  }
}

// How many of the orders that have been placed the stock can cover.
fn covered_by(books: Ledger, queue: Queue, placed: Size, backlog: Backlog, step: Step) -> Size {
  proved require queue.is_from(books) and queue.is_placed(placed, step.time)
  proved require backlog.is_at(books, step.time)
    and ledger.agrees(step.totals, books.entries, books.cuts, step.time)
  claim is_covered(books, queue, placed, result, step.time)

  totals = step.totals
  stock = max(totals.stock(), 0)
  proof needs_rise_to_what_is_owed(books, queue, placed, step.time)
  if totals.owed() <= stock { return placed }

  prove every order in queue.orders {
    backlog.needs(order, totals.collected) == order.needs_with_those_ahead(books, step.time)
  } by {
    backlog.has_later_cuts(books, order, step.time, totals.collected)
  }

  covered = queue.orders[..placed].partition_point(
    order => backlog.needs_with_those_ahead(order, totals) <= stock
  )
  prove covered == 0 or queue.orders[covered - 1].needs_with_those_ahead(books, step.time) <= stock
  prove covered == placed or queue.orders[covered].needs_with_those_ahead(books, step.time) > stock
  covered
}
