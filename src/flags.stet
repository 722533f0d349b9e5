// Finds what the manager should check in her logs.
import unicode
import ./clock { Minute }
import ./ledger { Ledger }
import ./log { Entry }
import ./queue { Queue }
import ./spells { Spell }

pub type Problem =
  // `until` is none if the stock never recovers.
  | negative_stock(lowest: Int, until: Minute?)
  | unrequested(blocks: Int)
  | out_of_turn(credited_to: Text)

pub data Flag { entry: Entry, problem: Problem }

// Negative stocks come first, so that lesser flags can't bury them. Each sort is in time order.
pub fn find(books: Ledger, line: Queue) -> List<Flag> {
  impossible = spells.find(books, :negative_stock).map(spell => flag_negative(books, spell))
  impossible + odd_collections(books, line)
}

fn flag_negative(books: Ledger, spell: Spell) -> Flag {
  proved require spell.is_in(books)

  Flag {
    entry: overdrawing_row(books, spell),
    problem: :negative_stock(-spell.worst(books, :negative_stock), spell.finish(books)),
  }
}

// The row that first takes a block that isn't there, counting all that was made in its minute.
fn overdrawing_row(books: Ledger, spell: Spell) -> Entry {
  step = books.steps[spell.first]
  var stock = step.totals.made - books.totals_after(spell.first).taken()
  for entry in books.entries[books.entries.partition_point(each => each.time < step.time)..] {
    if entry.kind is :collected | :discarded { stock -= entry.blocks }
    if stock < 0 { return entry }
  }

  panic("some row made the stock negative")
}

fn odd_collections(books: Ledger, line: Queue) -> List<Flag> {
  var found = List<Flag>(), collected = 0
  for entry in books.entries {
    if entry.kind is not :collected or entry.blocks == 0 { continue }
    for problem in collection_problems(line, entry, collected) {
      found.push(Flag { entry, problem })
    }

    collected += entry.blocks
  }

  found
}

// `before` is how many blocks were collected ahead of this row's.
fn collection_problems(line: Queue, entry: Entry, before: Int) -> List<Problem> {
  after = before + entry.blocks
  served =
    line.orders[line.filled_by(before)..line.orders.partition_point(order => order.ahead < after)]
  requested = served.sum(order => min(order.end(), after) - max(order.ahead, before))

  var problems = List<Problem>()
  if requested < entry.blocks { problems.push(:unrequested(entry.blocks - requested)) }
  if served.first_where(order => are_different_crews(order.crew, entry.crew)) is some(order) {
    problems.push(:out_of_turn(order.crew))
  }

  problems
}

fn are_different_crews(a: Str, b: Str) -> Bool {
  a != b and not a.is_empty() and not b.is_empty() and unicode.name_key(a) != unicode.name_key(b)
}
