// All that's worked out from the logs. It never changes once they're loaded.
import ./clock { Minute }
import ./flags { Flag }
import ./ledger { Ledger, in_stock }
import ./log { Entry }
import ./losses
import ./queue { Queue }
import ./shortages { Shortage }
import ./standings { Standing }

pub type Season {
  pub readonly books: Ledger,
  pub readonly line: Queue,
  pub readonly standings: List<Standing>,
  pub readonly shortages: List<Shortage>,
  pub readonly flags: List<Flag>,
  // For each of the ledger's cuts, whether it's a lost sale.
  pub readonly is_lost: List<Bool>,
  // Whether any row is a canceled one, even if it cancels nothing.
  pub readonly has_cancellations: Bool,
}
  claim @line.is_from(@books)
  claim standings.are_from(@standings, @books, @line)
  claim shortages.are_from(@shortages, @books, @line)
  claim flags.are_from(@flags, @books)
  claim losses.are_from(@is_lost, @books, @line)

pub fn Season.new(take entries: List<Entry>) -> Season {
  require not entries.is_empty()
  claim is_permutation(result.books.entries, old entries)
  claim keeps_ties(result.books.entries, old entries, (a, b) => a.time < b.time)

  books = Ledger.new(entries)
  line = Queue.new(books)
  by_step = standings.find(books, line)
  Season {
    shortages: shortages.find(books, line, by_step),
    flags: flags.find(books, line, by_step),
    is_lost: losses.find(books, line),
    has_cancellations: books.entries.any(entry => entry.kind is :canceled),
    books,
    line,
    standings: by_step,
  }
}

pub fn Season.first_minute(self) -> Minute {
  claim result == @books.entries.first()?.time

  @books.steps[0].time
}

pub fn Season.last_minute(self) -> Minute {
  claim result == @books.entries.last()?.time

  @books.steps[@books.steps.size - 1].time
}

pub fn Season.has_negative_stock(self) -> Bool {
  claim result == any minute: Minute { in_stock(@books.entries, minute) < 0 }

  @flags.first()?.problem is some(:negative_stock(_, _))
}
