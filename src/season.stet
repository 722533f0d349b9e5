// All that's worked out from the logs. It never changes once they're loaded.
import ./clock { Minute }
import ./flags { Flag }
import ./ledger { Ledger }
import ./log { Entry }
import ./queue { Queue }
import ./shortages { Shortage }

pub type Season {
  pub readonly books: Ledger,
  pub readonly line: Queue,
  pub readonly shortages: List<Shortage>,
  pub readonly flags: List<Flag>,
}
  claim @line.is_from(@books.entries)
  claim shortages.are_from(@shortages, @books, @line)

pub fn Season.new(take entries: List<Entry>) -> Season {
  require not entries.is_empty()

  books = Ledger.new(entries)
  line = Queue.new(books)
  Season { shortages: shortages.find(books, line), flags: flags.find(books, line), books, line }
}

pub fn Season.first_minute(self) -> Minute { @books.steps[0].time }

pub fn Season.last_minute(self) -> Minute { @books.steps[@books.steps.size - 1].time }
