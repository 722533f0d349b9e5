// The option `--checked`, which leaves out the flags that the manager has already been through.
part proofs/checked

import ./clock { Minute }
import ./flags { Flag }
import ./flags/long_waits
import ./flags/negative_stocks
import ./history { History }
import ./ledger { Ledger }
import ./log { Entry }
import ./queue { ended_were_placed }
import ./season { Season }

// The last day that the manager has checked, and how many flags that leaves out.
pub data Checked { day: Minute, count: Size }

// Whether the flag is left out, once the manager has been through the logs to the end of this day.
pub fn is_checked(flag: Flag, checked_day: Minute) -> Bool {
  claim if checked_day % clock.day == 0 {
    result
      == if flag.problem is :long_wait(_, ended) {
        ended is some(time) and time < checked_day + 24 * 60
      } else {
        flag.time < checked_day + 24 * 60
          and flag.problem is not :negative_stock(_, _) | :repeats(_)
      }
  }

  settled = match flag.problem {
    // A negative stock is never hidden, and a new file may overlap days that she has checked.
    :negative_stock(_, _) | :repeats(_) => return false
    :long_wait(_, ended) => ended else return false
    :unrequested(_) | :no_order(_) | :out_of_turn(_) => flag.time
  }

  settled.floor_div(clock.day) <= checked_day.floor_div(clock.day)
}

// Returns none if no flag is left out.
pub fn leave_out(edit shown: List<Flag>, day: Minute) -> Checked? {
  claim shown == (old shown).filter(flag => not is_checked(flag, day))
  claim shown.size + (result?.count else 0) == (old shown).size

  // No negative stock is hidden.
  claim every books: Ledger {
    if negative_stocks.are_flagged(old shown, books) { negative_stocks.are_flagged(shown, books) }
  } by {
    negative_stocks_stay(old shown, books, day)
  }

  count = shown.count(flag => is_checked(flag, day))
  shown.retain(flag => not is_checked(flag, day))
  if count > 0 { Checked { day, count } } else { none }
}

// Checking days drops their flags, and changes nothing that a total, a wait or its blame comes
// from.
pub proof fn checking_only_drops_flags(entries: List<Entry>, day: Minute) {
  require not entries.is_empty()

  claim if Season.new(entries) returns whole and Season.new(entries, day) returns shown {
    shown.flags == whole.flags.filter(flag => not is_checked(flag, day))
      and shown.flags.size + (shown.checked?.count else 0) == whole.flags.size
      and shown.history == whole.history
      and shown.shortages == whole.shortages
      and shown.is_lost == whole.is_lost
  }
}

// `day` is the first minute of the last day that's checked.
pub proof fn later_flags_stay(entries: List<Entry>, day: Minute) {
  require not entries.is_empty()
  claim if Season.new(entries) returns whole and Season.new(entries, day) returns shown {
    every flag in whole.flags {
      if flag.time >= day + 24 * 60 { shown.flags.has(flag) }
    }
  }

  if Season.new(entries) returns whole {
    later_flags_are_unchecked(whole.flags, whole.history, day)
  }
}

// A long wait keeps its flag if its crew was still owed ice as the checked day ended.
pub proof fn unfinished_waits_stay(entries: List<Entry>, day: Minute, minute: Minute) {
  require not entries.is_empty() and minute == day + 23 * 60 + 59
  claim if Season.new(entries, day) returns shown {
    every order in shown.history.queue.orders {
      if long_waits.limit_for(shown.history.books, order) is not none
          and order.still_needs(shown.history.books, minute) > 0 {
        any flag in shown.flags { long_waits.is_wait_of(flag, shown.history.books, order) }
      }
    }
  }

  if Season.new(entries) returns whole {
    unfinished_waits_are_unchecked(whole.flags, whole.history, day, minute)
  }
}
