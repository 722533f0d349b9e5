// The blocks that will be canceled, and are owed until then. They have no numbers in the queue, so
// they're counted here, as the season goes by.
part proofs/backlog

import ./cancellations { Cut, later_cuts_before }
import ./clock { Minute }
import ./ledger { Ledger, Totals }
import ./queue { Order }
import ./sums { Sums }

// `by_request` has the blocks of all but the first `passed` cuts, at the rows of their requests.
pub type Backlog { by_request: Sums, passed: Size }

spec fn blocks_before(cuts: [Cut], row: Int) -> Int {
  cuts.sum(cut => if cut.request < row { cut.blocks } else { 0 })
}

// Whether it has all the cuts that it hasn't passed, and has passed none after this minute.
pub spec fn Backlog.is_by(self, books: Ledger, minute: Int) -> Bool {
  @passed <= books.cuts.size
    and every i in 0..@passed { books.cuts[i].time <= minute }
    and every cut in books.cuts { cut.request < @by_request.parts.size }
    and every row: Size {
      @by_request.sum_before(row) == blocks_before(books.cuts[@passed..], row)
    }
}

pub spec fn Backlog.is_at(self, books: Ledger, minute: Int) -> Bool {
  @is_by(books, minute) and every i in @passed..books.cuts.size { books.cuts[i].time > minute }
}

pub fn Backlog.new(books: Ledger) -> Backlog {
  claim every minute: Minute { result.is_by(books, minute) }

  var by_request = Sums.new(books.cuts.map(cut => cut.request + 1).max() else 0)
  for at, cut in books.cuts {
    invariant every row: Size {
      by_request.sum_before(row) == blocks_before(books.cuts[..at], row)
    }

    by_request.add(cut.request, cut.blocks)
  }

  Backlog { by_request, passed: 0 }
}

// Moves on to the end of this minute.
pub fn Backlog.pass(edit self, books: Ledger, minute: Minute) {
  proved require @is_by(books, minute)
  claim @is_at(books, minute)

  while books.cuts.get(@passed) is some(cut) and cut.time <= minute {
    invariant @is_by(books, minute)

    @by_request.add(cut.request, -Int(cut.blocks))
    @passed += 1
  }
}

pub spec fn Backlog.needs(self, order: Order, collected: Int) -> Int {
  max(order.ahead + order.kept - collected, 0) + @by_request.sum_before(order.row + 1)
}

pub fn Backlog.needs_with_those_ahead(self, order: Order, totals: Totals) -> Int {
  claim result == @needs(order, totals.collected)

  max(order.end() - totals.collected, 0) + @by_request.before(order.row + 1)
}
