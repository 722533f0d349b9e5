// All that's worked out from the logs. It never changes once they're loaded.
import ./clock { Minute }
import ./flags { Flag }
import ./history { History }
import ./ledger { Ledger, in_stock }
import ./log { Entry }
import ./losses
import ./queue { Queue, ended_were_placed }
import ./shortages { Shortage }

// The last day that the manager has checked, and how many flags that leaves out.
pub data Checked { day: Minute, count: Size }

pub type Season {
  pub readonly history: History,
  pub readonly shortages: List<Shortage>,
  // The flags to show, without those that the manager has checked.
  pub readonly flags: List<Flag>,
  // This is none if no flag is left out.
  pub readonly checked: Checked?,
  // For each of the ledger's cuts, whether it's a lost sale.
  pub readonly is_lost: List<Bool>,
  // Whether any row is a canceled one, even if it cancels nothing.
  pub readonly has_cancellations: Bool,
}
  claim shortages.are_from(@shortages, @history)
  claim flags.are_from(@flags, @history.books)
  claim losses.are_from(@is_lost, @history)

pub fn Season.new(take entries: List<Entry>, checked_day: Minute? = none) -> Season {
  require not entries.is_empty()
  claim is_permutation(result.history.books.entries, old entries)
  claim keeps_ties(result.history.books.entries, old entries, (a, b) => a.time < b.time)

  history = History.new(entries)
  var shown = flags.find(history)
  var checked: Checked? = none
  if checked_day is some(day) {
    proof flags.negative_stocks_stay(shown, history.books, day)
    checked = leave_out_checked(edit shown, day)
  }

  Season {
    shortages: shortages.find(history),
    flags: shown,
    checked,
    is_lost: losses.find(history),
    has_cancellations: history.books.entries.any(entry => entry.kind is :canceled),
    history,
  }
}

fn leave_out_checked(edit shown: List<Flag>, day: Minute) -> Checked? {
  claim shown == (old shown).filter(flag => not flag.is_checked(day))
  claim shown.size + (result?.count else 0) == (old shown).size

  count = shown.count(flag => flag.is_checked(day))
  shown.retain(flag => not flag.is_checked(day))
  if count > 0 { Checked { day, count } } else { none }
}

// Checking days drops their flags, and changes nothing that a total, a wait or its blame comes
// from.
pub proof fn checking_only_drops_flags(entries: List<Entry>, day: Minute) {
  require not entries.is_empty()

  claim if Season.new(entries) returns whole and Season.new(entries, day) returns shown {
    shown.flags == whole.flags.filter(flag => not flag.is_checked(day))
      and shown.flags.size + (shown.checked?.count else 0) == whole.flags.size
      and shown.history == whole.history
      and shown.shortages == whole.shortages
      and shown.is_lost == whole.is_lost
  }
}

// `day` is the first minute of the last day that's checked.
pub proof fn later_flags_stay(entries: List<Entry>, day: Minute) {
  require not entries.is_empty()
  claim if Season.new(entries) returns whole and Season.new(entries, day) returns shown {
    every flag in whole.flags {
      if flag.time >= day + 24 * 60 { shown.flags.has(flag) }
    }
  }

  if Season.new(entries) returns whole {
    flags.later_flags_are_unchecked(whole.flags, whole.history, day)
  }
}

// A long wait keeps its flag if its crew was still owed ice as the checked day ended.
pub proof fn unfinished_waits_stay(entries: List<Entry>, day: Minute, minute: Minute) {
  require not entries.is_empty() and minute == day + 23 * 60 + 59
  claim if Season.new(entries, day) returns shown {
    every order in shown.history.queue.orders {
      if flags.limit_for(shown.history.books, order) is not none
          and order.still_needs(shown.history.books, minute) > 0 {
        any flag in shown.flags { flag.is_wait_of(shown.history.books, order) }
      }
    }
  }

  if Season.new(entries) returns whole {
    ended_were_placed(whole.history.queue, whole.history.books, minute)
  }
}

pub fn Season.first_minute(self) -> Minute {
  claim result == @history.books.entries.first()?.time

  @history.books.steps[0].time
}

pub fn Season.last_minute(self) -> Minute {
  claim result == @history.books.entries.last()?.time

  @history.books.steps[@history.books.steps.size - 1].time
}

pub fn Season.has_negative_stock(self) -> Bool {
  claim result == any minute: Minute { in_stock(@history.books.entries, minute) < 0 }

  @flags.first()?.problem is some(:negative_stock(_, _))
}
