// What happened, minute by minute: the totals, the orders, and who was short of ice. The waits, the
// flags and the shortages are all worked out from this.
import ./ledger { Ledger }
import ./log { Entry }
import ./queue { Queue }
import ./standings { Standing }

pub type History {
  pub readonly books: Ledger,
  pub readonly queue: Queue,
  // There's one for each of the ledger's steps.
  pub readonly standings: List<Standing>,
}
  claim @queue.is_from(@books)
  claim standings.are_from(@standings, @books, @queue)

pub fn History.new(take entries: List<Entry>) -> History {
  claim is_permutation(result.books.entries, old entries)
  claim keeps_ties(result.books.entries, old entries, (a, b) => a.time < b.time)

  books = Ledger.new(entries)
  queue = Queue.new(books)
  History { standings: standings.find(books, queue), books, queue }
}
