// Lemmas for finding the row that overdrew the stock, and for keeping flags on a checked day.
part of flags

spec fn taken_in(entries: [Entry]) -> Int {
  ledger.all_logged(entries, :collected) + ledger.all_logged(entries, :discarded)
}

proof fn taken_is_prefix(entries: [Entry], count: Int, until: Int) {
  require 0 <= count <= entries.size
  require every i in 0..entries.size { (entries[i].time <= until) == (i < count) }
  claim taken_in(entries[..count])
    == ledger.logged(entries, :collected, until) + ledger.logged(entries, :discarded, until)
}

// The rows of a spell's first minute start with no ice missing, and end with some missing.
proof fn minute_overdraws(books: Ledger, spell: Spell, from: Int, to: Int) {
  require goes_negative(books, spell)

  spec step = books.steps[spell.first]

  require 0 <= from <= books.entries.size and 0 <= to <= books.entries.size
  require every i, entry in books.entries {
    (entry.time < step.time) == (i < from) and (entry.time <= step.time) == (i < to)
  }

  claim taken_in(books.entries[..from]) <= step.totals.made < taken_in(books.entries[..to])
  claim taken_in(books.entries[..from])
    == if spell.first == 0 {
      0
    } else {
      books.steps[spell.first - 1].totals.collected + books.steps[spell.first - 1].totals.discarded
    }

  if spell.first > 0 {
    ledger.nothing_changes(
      books.entries,
      books.cuts,
      books.steps[spell.first - 1].time,
      step.time - 1,
    )
  }

  ledger.logged_grows(books.entries, :made, step.time - 1, step.time)
  taken_is_prefix(books.entries, from, step.time - 1)
  taken_is_prefix(books.entries, to, step.time)
}

spec fn Flag.is_negative(self) -> Bool { @problem is :negative_stock(_, _) }

// No negative stock is left out, so those at the front of the list keep their positions.
proof fn front_stays(found: [Flag], day: Minute) {
  require every j, later in found {
    if later.is_negative() {
      every i in 0..j { found[i].is_negative() }
    }
  }

  spec kept = found.filter(flag => not flag.is_checked(day))
  claim kept.size <= found.size
  claim every i, flag in found {
    if flag.is_negative() { i < kept.size and kept[i] == flag }
  }

  claim every i, flag in kept {
    if flag.is_negative() { found[i] == flag }
  }

  if found.size > 0 { front_stays(found[..found.size - 1], day) }
}

pub proof fn negative_stocks_stay(found: [Flag], books: Ledger, day: Minute) {
  require are_from(found, books)
  claim are_from(found.filter(flag => not flag.is_checked(day)), books)

  front_stays(found, day)
}

// No wait ends before its request.
pub proof fn later_flags_are_unchecked(found: [Flag], history: History, day: Minute) {
  require match_waits(found, history)
  claim every flag in found {
    if flag.time >= day + 24 * 60 { not flag.is_checked(day) }
  }

  prove every order in history.queue.orders { order.time <= (order.ended else order.time) } by {
    ended_were_placed(history.queue, history.books, order.ended else order.time)
  }
}
