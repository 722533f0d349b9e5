// The blocks that will be canceled, and are owed until then. They have no numbers in the line, so
// they're counted here, as the season goes by.
import ./clock { Minute }
import ./ledger { Ledger, Totals }
import ./queue { Order }
import ./sums { Sums }

// `by_request` has the blocks of all but the first `passed` cuts, at the rows of their requests.
pub type Backlog { by_request: Sums, passed: Size }

pub fn Backlog.new(books: Ledger) -> Backlog {
  var by_request = Sums.new(books.cuts.map(cut => cut.request + 1).max() else 0)
  for cut in books.cuts { by_request.add(cut.request, cut.blocks) }
  Backlog { by_request, passed: 0 }
}

// Moves on to the end of this minute.
pub fn Backlog.pass(edit self, books: Ledger, minute: Minute) {
  while books.cuts.get(@passed) is some(cut) and cut.time <= minute {
    @by_request.add(cut.request, -Int(cut.blocks))
    @passed += 1
  }
}

pub fn Backlog.needs_with_those_ahead(self, order: Order, totals: Totals) -> Int {
  max(order.end() - totals.collected, 0) + @by_request.before(order.row + 1)
}
