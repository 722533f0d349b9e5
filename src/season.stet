// All that's worked out from the logs. It never changes once they're loaded.
import ./clock { Minute }
import ./flags { Flag }
import ./ledger { Ledger, in_stock }
import ./log { Entry }
import ./losses
import ./queue { Queue }
import ./shortages { Shortage }
import ./standings { Standing }

// The last day that the manager has checked, and how many flags that leaves out.
pub data Checked { day: Minute, count: Size }

pub type Season {
  pub readonly books: Ledger,
  pub readonly line: Queue,
  pub readonly standings: List<Standing>,
  pub readonly shortages: List<Shortage>,
  // The flags to show, without those that the manager has checked.
  pub readonly flags: List<Flag>,
  // This is none if no flag is left out.
  pub readonly checked: Checked?,
  // For each of the ledger's cuts, whether it's a lost sale.
  pub readonly is_lost: List<Bool>,
  // Whether any row is a canceled one, even if it cancels nothing.
  pub readonly has_cancellations: Bool,
}
  claim @line.is_from(@books)
  claim standings.are_from(@standings, @books, @line)
  claim shortages.are_from(@shortages, @books, @line)
  claim flags.are_from(@flags, @books)
  claim losses.are_from(@is_lost, @books, @line)

pub fn Season.new(take entries: List<Entry>, checked_day: Minute? = none) -> Season {
  require not entries.is_empty()
  claim is_permutation(result.books.entries, old entries)
  claim keeps_ties(result.books.entries, old entries, (a, b) => a.time < b.time)

  books = Ledger.new(entries)
  line = Queue.new(books)
  by_step = standings.find(books, line)
  var shown = flags.find(books, line, by_step)
  var checked: Checked? = none
  if checked_day is some(day) {
    proof flags.negative_stocks_stay(shown, books, day)
    checked = leave_out_checked(edit shown, day)
  }

  Season {
    shortages: shortages.find(books, line, by_step),
    flags: shown,
    checked,
    is_lost: losses.find(books, line),
    has_cancellations: books.entries.any(entry => entry.kind is :canceled),
    books,
    line,
    standings: by_step,
  }
}

fn leave_out_checked(edit shown: List<Flag>, day: Minute) -> Checked? {
  claim shown == (old shown).filter(flag => not flag.is_checked(day))
  claim shown.size + (result?.count else 0) == (old shown).size

  count = shown.count(flag => flag.is_checked(day))
  shown.retain(flag => not flag.is_checked(day))
  if count > 0 { Checked { day, count } } else { none }
}

// Checking days drops their flags, and changes nothing that a total, a wait or its blame comes
// from.
pub proof fn checking_only_drops_flags(entries: List<Entry>, day: Minute) {
  require not entries.is_empty()

  claim if Season.new(entries) returns whole and Season.new(entries, day) returns shown {
    shown.flags == whole.flags.filter(flag => not flag.is_checked(day))
      and shown.flags.size + (shown.checked?.count else 0) == whole.flags.size
      and shown.books == whole.books
      and shown.line == whole.line
      and shown.standings == whole.standings
      and shown.shortages == whole.shortages
      and shown.is_lost == whole.is_lost
  }
}

// `day` is the first minute of the last day that's checked.
pub proof fn later_flags_stay(entries: List<Entry>, day: Minute) {
  require not entries.is_empty()
  claim if Season.new(entries) returns whole and Season.new(entries, day) returns shown {
    every flag in whole.flags {
      if flag.entry.time >= day + 24 * 60 { shown.flags.has(flag) }
    }
  }

  if Season.new(entries) returns whole {
    flags.later_flags_are_unchecked(whole.flags, whole.books, whole.line, day)
  }
}

// A long wait keeps its flag if its crew was still owed ice as the checked day ended.
pub proof fn unfinished_waits_stay(entries: List<Entry>, day: Minute, minute: Minute) {
  require not entries.is_empty() and minute == day + 23 * 60 + 59
  claim if Season.new(entries, day) returns shown {
    every order in shown.line.orders {
      if flags.limit_for(shown.books, order) is not none
          and order.still_needs(shown.books, minute) > 0 {
        any flag in shown.flags { flag.is_wait_of(shown.books, order) }
      }
    }
  }

  if Season.new(entries) returns whole { queue.ended_were_placed(whole.line, whole.books, minute) }
}

pub fn Season.first_minute(self) -> Minute {
  claim result == @books.entries.first()?.time

  @books.steps[0].time
}

pub fn Season.last_minute(self) -> Minute {
  claim result == @books.entries.last()?.time

  @books.steps[@books.steps.size - 1].time
}

pub fn Season.has_negative_stock(self) -> Bool {
  claim result == any minute: Minute { in_stock(@books.entries, minute) < 0 }

  @flags.first()?.problem is some(:negative_stock(_, _))
}
