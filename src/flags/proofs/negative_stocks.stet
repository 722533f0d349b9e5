// Lemmas for finding the row that overdrew the stock.
part of negative_stocks

spec fn taken_in(entries: [Entry]) -> Int {
  ledger.all_logged(entries, :collected) + ledger.all_logged(entries, :discarded)
}

proof fn taken_is_prefix(entries: [Entry], count: Int, until: Int) {
  require 0 <= count <= entries.size
  require every i in 0..entries.size { (entries[i].time <= until) == (i < count) }
  claim taken_in(entries[..count])
    == ledger.logged(entries, :collected, until) + ledger.logged(entries, :discarded, until)
}

// The rows of a spell's first minute start with no ice missing, and end with some missing.
proof fn minute_overdraws(books: Ledger, spell: Spell, from: Int, to: Int) {
  require goes_negative(books, spell)

  spec step = books.steps[spell.first]

  require 0 <= from <= books.entries.size and 0 <= to <= books.entries.size
  require every i, entry in books.entries {
    (entry.time < step.time) == (i < from) and (entry.time <= step.time) == (i < to)
  }

  claim taken_in(books.entries[..from]) <= step.totals.made < taken_in(books.entries[..to])
  claim taken_in(books.entries[..from])
    == if spell.first == 0 {
      0
    } else {
      books.steps[spell.first - 1].totals.collected + books.steps[spell.first - 1].totals.discarded
    }

  if spell.first > 0 {
    ledger.nothing_changes(
      books.entries,
      books.cuts,
      books.steps[spell.first - 1].time,
      step.time - 1,
    )
  }

  ledger.logged_grows(books.entries, :made, step.time - 1, step.time)
  taken_is_prefix(books.entries, from, step.time - 1)
  taken_is_prefix(books.entries, to, step.time)
}
