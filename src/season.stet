// All that's worked out from the logs. It never changes once they're loaded.
import ./clock { Minute }
import ./flags { Flag }
import ./ledger { Ledger, in_stock }
import ./log { Entry }
import ./losses
import ./queue { Queue }
import ./shortages { Shortage }
import ./standings { Standing }

// The last day that the manager has checked, and how many flags that leaves out.
pub data Checked { day: Minute, count: Size }

pub type Season {
  pub readonly books: Ledger,
  pub readonly line: Queue,
  pub readonly standings: List<Standing>,
  pub readonly shortages: List<Shortage>,
  // The flags to show, without those that the manager has checked.
  pub readonly flags: List<Flag>,
  // This is none if no flag is left out.
  pub readonly checked: Checked?,
  // For each of the ledger's cuts, whether it's a lost sale.
  pub readonly is_lost: List<Bool>,
  // Whether any row is a canceled one, even if it cancels nothing.
  pub readonly has_cancellations: Bool,
}
  claim @line.is_from(@books)
  claim standings.are_from(@standings, @books, @line)
  claim shortages.are_from(@shortages, @books, @line)
  claim flags.are_from(@flags, @books)
  claim losses.are_from(@is_lost, @books, @line)

pub fn Season.new(take entries: List<Entry>, checked_day: Minute? = none) -> Season {
  require not entries.is_empty()
  claim is_permutation(result.books.entries, old entries)
  claim keeps_ties(result.books.entries, old entries, (a, b) => a.time < b.time)

  books = Ledger.new(entries)
  line = Queue.new(books)
  by_step = standings.find(books, line)
  var shown = flags.find(books, line, by_step)
  checked = if checked_day is some(day) { leave_out_checked(edit shown, day) } else { none }
  Season {
    shortages: shortages.find(books, line, by_step),
    flags: shown,
    checked,
    is_lost: losses.find(books, line),
    has_cancellations: books.entries.any(entry => entry.kind is :canceled),
    books,
    line,
    standings: by_step,
  }
}

fn leave_out_checked(edit shown: List<Flag>, day: Minute) -> Checked? {
  count = shown.count(flag => flag.is_checked(day))
  shown.retain(flag => not flag.is_checked(day))
  if count > 0 { Checked { day, count } } else { none }
}

pub fn Season.first_minute(self) -> Minute {
  claim result == @books.entries.first()?.time

  @books.steps[0].time
}

pub fn Season.last_minute(self) -> Minute {
  claim result == @books.entries.last()?.time

  @books.steps[@books.steps.size - 1].time
}

pub fn Season.has_negative_stock(self) -> Bool {
  claim result == any minute: Minute { in_stock(@books.entries, minute) < 0 }

  @flags.first()?.problem is some(:negative_stock(_, _))
}
