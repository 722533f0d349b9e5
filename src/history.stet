// What happened, minute by minute: the totals, the orders, and who was short of ice. The waits, the
// flags and the shortages are all worked out from this.
import ./clock { Minute }
import ./ledger { Ledger }
import ./log { Entry }
import ./queue { Queue }
import ./standings { Standing }

pub type History {
  pub readonly books: Ledger,
  pub readonly queue: Queue,
  // There's one for each of the ledger's steps.
  pub readonly standings: List<Standing>,
}
  claim @queue.is_from(@books)
  claim standings.are_from(@standings, @books, @queue)

pub fn History.new(take entries: List<Entry>) -> History {
  claim is_permutation(result.books.entries, old entries)
  claim keeps_ties(result.books.entries, old entries, (a, b) => a.time < b.time)

  books = Ledger.new(entries)
  queue = Queue.new(books)
  History { standings: standings.find(books, queue), books, queue }
}

// The place of the first order that's waiting at the end of this minute.
pub fn History.front_at(self, minute: Minute) -> Size? {
  @queue.waiting_at(@books, minute, most: 1).first()
}

// When the order at the front was placed.
pub fn History.waiting_since(self, minute: Minute) -> Minute? {
  @front_at(minute).map(place => @queue.orders[place].time)
}
