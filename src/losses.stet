// Tells the sales that were lost for want of ice from the crews that just changed their minds.
import ./backlog { Backlog }
import ./cancellations { Cut }
import ./ledger { Ledger, in_stock, logged }
import ./queue { Order, Queue }

// Whether the order would be short of ice at the end of a minute in which it cancels some blocks,
// were it not for that minute's cancellations.
pub spec fn would_be_short(books: Ledger, order: Order, minute: Int) -> Bool {
  to_collect = max(order.ahead + order.kept - logged(books.entries, :collected, minute), 0)
  to_cancel = books.cuts.sum(cut => if cut.request <= order.row and cut.time >= minute {
    cut.blocks
  } else {
    0
  })

  in_stock(books.entries, minute) < to_collect + to_cancel
}

pub spec fn is_lost(books: Ledger, line: Queue, cut: Cut) -> Bool {
  any order in line.orders {
    order.row == cut.request and would_be_short(books, order, cut.time)
  }
}

// For each of the ledger's cuts, whether it's a lost sale.
pub spec fn are_from(found: [Bool], books: Ledger, line: Queue) -> Bool {
  found.size == books.cuts.size
    and every i, cut in books.cuts { found[i] == is_lost(books, line, cut) }
}

pub fn find(books: Ledger, line: Queue) -> List<Bool> {
  proved require line.is_from(books)
  claim are_from(result, books, line)

  var found = List<Bool>(), backlog = Backlog.new(books)
  for cut in books.cuts {
    backlog.pass(books, cut.time - 1)
    order = line.orders[line.orders.partition_point(each => each.row < cut.request)]
    totals = books.at(cut.time)
    found.push(totals.stock() < backlog.needs_with_those_ahead(order, totals))
  }

  found
}
