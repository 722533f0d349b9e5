// All that's worked out from the logs. It never changes once they're loaded.
import ./checked { Checked }
import ./clock { Minute }
import ./flags { Flag }
import ./flags/negative_stocks
import ./history { History }
import ./ledger { in_stock }
import ./log { Entry }
import ./losses
import ./shortages { Shortage }

pub type Season {
  pub readonly history: History,
  pub readonly shortages: List<Shortage>,
  // The flags to show, without those that the manager has checked.
  pub readonly flags: List<Flag>,
  // This is none if no flag is left out.
  pub readonly checked: Checked?,
  // For each of the ledger's cuts, whether it's a lost sale.
  pub readonly is_lost: List<Bool>,
  // Whether any row is a canceled one, even if it cancels nothing.
  pub readonly has_cancellations: Bool,
}
  claim shortages.are_from(@shortages, @history)
  claim negative_stocks.are_flagged(@flags, @history.books)
  claim losses.are_from(@is_lost, @history)

pub fn Season.new(take entries: List<Entry>, checked_day: Minute? = none) -> Season {
  require not entries.is_empty()
  claim is_permutation(result.history.books.entries, old entries)
  claim keeps_ties(result.history.books.entries, old entries, (a, b) => a.time < b.time)

  history = History.new(entries)
  var shown = flags.find(history)
  left_out = if checked_day is some(day) { checked.leave_out(edit shown, day) } else { none }
  Season {
    shortages: shortages.find(history),
    flags: shown,
    checked: left_out,
    is_lost: losses.find(history),
    has_cancellations: history.books.entries.any(entry => entry.kind is :canceled),
    history,
  }
}

pub fn Season.first_minute(self) -> Minute {
  claim result == @history.books.entries.first()?.time

  @history.books.steps[0].time
}

pub fn Season.last_minute(self) -> Minute {
  claim result == @history.books.entries.last()?.time

  @history.books.steps[@history.books.steps.size - 1].time
}

pub fn Season.has_negative_stock(self) -> Bool {
  claim result == any minute: Minute { in_stock(@history.books.entries, minute) < 0 }

  @flags.first()?.problem is some(:negative_stock(_, _))
}
