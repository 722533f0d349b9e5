// Tells the sales that were lost for want of ice from the crews that just changed their minds.
import ./backlog { Backlog }
import ./cancellations { Cut, later_cuts_before }
import ./history { History }
import ./ledger { Ledger, in_stock, logged }
import ./queue { Order }
import ./standings

// Whether the order would be short of ice at the end of a minute in which it cancels some blocks,
// were it not for that minute's cancellations.
pub spec fn would_be_short(books: Ledger, order: Order, minute: Int) -> Bool {
  to_collect = max(order.ahead + order.kept - logged(books.entries, :collected, minute), 0)
  to_cancel = later_cuts_before(books.cuts, order.row + 1, minute - 1)
  in_stock(books.entries, minute) < to_collect + to_cancel
}

pub spec fn is_lost(history: History, cut: Cut) -> Bool {
  any order in history.queue.orders {
    order.row == cut.request and would_be_short(history.books, order, cut.time)
  }
}

// For each of the ledger's cuts, whether it's a lost sale.
pub spec fn are_from(found: [Bool], history: History) -> Bool {
  found.size == history.books.cuts.size
    and every i, cut in history.books.cuts { found[i] == is_lost(history, cut) }
}

pub fn find(history: History) -> List<Bool> {
  claim are_from(result, history)

  History { books, queue, .. } = history
  var found = List<Bool>(), backlog = Backlog.new(books)
  for at, cut in books.cuts {
    invariant at == books.cuts.size or backlog.is_by(books, books.cuts[at].time - 1)

    backlog.pass(books, cut.time - 1)
    order = queue.orders[queue.place_of(books, cut)]
    totals = books.at(cut.time)
    proof backlog.has_later_cuts(books, order, cut.time - 1, totals.collected)
    found.push(totals.stock() < backlog.needs_with_those_ahead(order, totals))
  }

  found
}

// A sale is never called lost if the store could have met all that was owed, and always is if the
// store hadn't even the canceled blocks.
pub proof fn losses_are_fair(history: History, cut: Cut) {
  require history.books.cuts.has(cut)

  spec books = history.books
  spec stock = in_stock(books.entries, cut.time)
  spec canceled_now = books.cuts.sum(each => if each.time == cut.time { each.blocks } else { 0 })
  claim if stock >= ledger.owed(books.entries, books.cuts, cut.time) + canceled_now {
    not is_lost(history, cut)
  }

  claim if stock < cut.blocks { is_lost(history, cut) }

  spec queue = history.queue
  spec place = queue.place_of(books, cut)
  spec order = queue.orders[place]
  prove order.is_from(books) and order.time <= cut.time
  standings.needs_rise_to_what_is_owed(books, queue, queue.placed_by(cut.time), cut.time)
  prove cut.blocks
    <= later_cuts_before(books.cuts, order.row + 1, cut.time - 1)
    <= later_cuts_before(books.cuts, order.row + 1, cut.time) + canceled_now
}
