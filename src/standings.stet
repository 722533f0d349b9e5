// Goes through the season once, and works out who is short of ice after each of the ledger's steps.
import ./backlog { Backlog }
import ./blame { had_ice_there, ice_there_count, short_count }
import ./ledger { Ledger, Totals }
import ./queue { Queue }
import ./sums { Sums }

// The stock covers the first `covered` orders of the line. `short` and `ice_there` count the crews
// that are waiting.
pub data Standing { covered: Size, short: Int, ice_there: Int }

pub spec fn Standing.is_at(self, books: Ledger, line: Queue, minute: Int) -> Bool {
  @covered <= line.orders.size
    and @short == short_count(books, line.orders, minute)
    and @ice_there == ice_there_count(books, line.orders, minute)
    and every place, order in line.orders {
      if order.still_needs(books, minute) > 0 {
        (place < @covered) == had_ice_there(books, order, minute)
      }
    }
}

pub spec fn are_from(found: [Standing], books: Ledger, line: Queue) -> Bool {
  found.size == books.steps.size
    and every i, standing in found { standing.is_at(books, line, books.steps[i].time) }
}

pub fn find(books: Ledger, line: Queue) -> List<Standing> {
  proved require line.is_from(books)
  claim are_from(result, books, line)

  // `gone` has a 1 at the place of each wait that has ended.
  var found = List<Standing>(), gone = Sums.new(line.orders.size), ended = 0
  var backlog = Backlog.new(books)
  for step in books.steps {
    while line.endings.get(ended) is some(ending) and ending.time <= step.time {
      gone.add(ending.place, 1)
      ended += 1
    }

    backlog.pass(books, step.time)
    placed = line.placed_by(step.time)
    covered = covered_by(line, placed, backlog, step.totals)
    ice_there = covered - gone.before(covered)
    found.push(Standing { covered, short: placed - ended - ice_there, ice_there })
  }

  found
}

// How many of the orders that have been placed the stock can cover.
fn covered_by(line: Queue, placed: Size, backlog: Backlog, totals: Totals) -> Size {
  stock = max(totals.stock(), 0)
  if totals.owed() <= stock { return placed }
  line.orders[..placed].partition_point(
    order => backlog.needs_with_those_ahead(order, totals) <= stock
  )
}
