// Flags each stretch of time in which the logs have more ice gone than was made.
part proofs/negative_stocks

import ../clock { Minute }
import ../flags { Flag }
import ../ledger { Ledger, in_stock }
import ../log { Entry }
import ../spells { Spell, Trouble, is_during }

spec fn is_negative_at(flag: Flag, minute: Int) -> Bool {
  flag.problem is :negative_stock(_, until) and is_during(minute, flag.time, until)
}

// Whether a negative stock's flag has its lowest figure, and names a row that took ice as it began.
spec fn is_measured(flag: Flag, books: Ledger) -> Bool {
  opaque

  flag.problem is :negative_stock(lowest, until)
    and Trouble.negative_stock.is_worst(-lowest, books, flag.time, until)
    and books.entries.get(flag.row) is some(entry)
    and entry.time == flag.time
    and entry.kind is :collected | :discarded
    and entry.blocks > 0
}

// This says nothing of the lesser flags, except that they come last.
pub spec fn are_flagged(found: [Flag], books: Ledger) -> Bool {
  opaque

  // A minute is under a flag exactly when its stock is negative.
  cover_negative_stock = every minute: Minute {
    (in_stock(books.entries, minute) < 0) == any flag in found { is_negative_at(flag, minute) }
  }

  // Those flags come first and in order, with a minute or more between them, and none is empty.
  cover_negative_stock and every j, later in found {
    if later.problem is :negative_stock(_, _) {
      is_measured(later, books) and is_negative_at(later, later.time) and every i in 0..j {
        found[i].problem is :negative_stock(_, some(until)) and until < later.time
      }
    }
  }
}

// These are in time order.
pub fn find(books: Ledger) -> List<Flag> {
  claim flags.are_dated(result, books)
  claim are_flagged(result, books)
  claim every flag in result { flag.problem is :negative_stock(_, _) }

  stretches = spells.find(books, :negative_stock)
  prove every spell in stretches {
    spell.covers(books, books.steps[spell.first].time) and goes_negative(books, spell)
  } by {
    prove spell.covers(books, books.steps[spell.first].time)
  }

  found = stretches.map(spell => flag_negative(books, spell))
  prove every i, spell in stretches {
    found[i].time == books.steps[spell.first].time
      and found[i].problem is :negative_stock(_, until)
      and until == books.steps.get(spell.end)?.time
      and is_measured(found[i], books)
  }

  prove every minute: Minute {
    (in_stock(books.entries, minute) < 0) == any flag in found { is_negative_at(flag, minute) }
  }

  found
}

// Whether the stock goes from none or more to below zero as the spell begins.
spec fn goes_negative(books: Ledger, spell: Spell) -> Bool {
  spell.is_in(books)
    and in_stock(books.entries, books.steps[spell.first].time) < 0
    and (spell.first == 0 or in_stock(books.entries, books.steps[spell.first - 1].time) >= 0)
}

fn flag_negative(books: Ledger, spell: Spell) -> Flag {
  proved require goes_negative(books, spell)
  claim result.time == books.steps[spell.first].time
  claim result.problem is :negative_stock(_, until) and until == books.steps.get(spell.end)?.time
  claim is_measured(result, books)

  lowest = -spell.worst(books, :negative_stock)
  Flag.new(books, overdrawing_row(books, spell), :negative_stock(lowest, spell.finish(books)))
}

// The row that first takes a block that isn't there, counting all that was made in its minute.
fn overdrawing_row(books: Ledger, spell: Spell) -> Size {
  proved require goes_negative(books, spell)
  claim result < books.entries.size and books.entries[result].time == books.steps[spell.first].time
  claim books.entries[result].kind is :collected | :discarded and books.entries[result].blocks > 0

  step = books.steps[spell.first]
  var stock = step.totals.made - books.totals_after(spell.first).taken()
  from = books.entries.partition_point(each => each.time < step.time)
  spec to = books.entries.partition_point(each => each.time <= step.time)
  proof minute_overdraws(books, spell, from, to)
  for index in from..books.entries.size {
    invariant index < to and stock >= 0
    invariant stock == step.totals.made - taken_in(books.entries[..index])

    entry = books.entries[index]
    if entry.kind is :collected | :discarded { stock -= entry.blocks }
    if stock < 0 { return index }
  }

  panic("some row made the stock negative")
}
