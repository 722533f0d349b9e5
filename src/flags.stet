// Finds what the manager should check in her logs.
part proofs/flags

import unicode
import ./blame
import ./clock { Minute, hour }
import ./history { History }
import ./ledger { Ledger, in_stock }
import ./log { Entry, Kind }
import ./queue { Order, Queue }
import ./spells { Spell, Trouble, is_during }

// No crew stands this long beside its ice, or waits this long in all, so the blocks are probably
// owed to one that has sailed.
pub table WaitLimit | hours: Int {
  ice_there         | 8
  in_all            | 16
}

pub type Problem =
  // `until` is none if the stock never recovers.
  | negative_stock(lowest: Int, until: Minute?)
  | unrequested(blocks: Int)
  | no_order(blocks: Int)
  | out_of_turn(credited_to: Text)
  // `ended` is none if the order is still open.
  | long_wait(limit: WaitLimit, ended: Minute?)
  | repeats(rows: Int)

// `row` is the position of the flagged row among the ledger's entries, and `time` is its minute.
pub data Flag { row: Size, time: Minute, problem: Problem }

pub fn Flag.new(books: Ledger, row: Size, take problem: Problem) -> Flag {
  Flag { row, time: books.entries[row].time, problem }
}

pub fn Flag.entry(self, books: Ledger) -> read Entry { books.entries[@row] }

pub spec fn Flag.is_negative_at(self, minute: Int) -> Bool {
  @problem is :negative_stock(_, until) and is_during(minute, @time, until)
}

// Whether a negative stock's flag has its lowest figure, and names a row that took ice as it began.
spec fn Flag.is_measured(self, books: Ledger) -> Bool {
  opaque

  @problem is :negative_stock(lowest, until)
    and Trouble.negative_stock.is_worst(-lowest, books, @time, until)
    and books.entries.get(@row) is some(entry)
    and entry.time == @time
    and entry.kind is :collected | :discarded
    and entry.blocks > 0
}

// This says nothing of the lesser flags, except that they come last.
pub spec fn are_from(found: [Flag], books: Ledger) -> Bool {
  opaque

  // A minute is under a flag exactly when its stock is negative.
  cover_negative_stock = every minute: Minute {
    (in_stock(books.entries, minute) < 0) == any flag in found { flag.is_negative_at(minute) }
  }

  // Those flags come first and in order, with a minute or more between them, and none is empty.
  cover_negative_stock and every j, later in found {
    if later.problem is :negative_stock(_, _) {
      later.is_measured(books) and later.is_negative_at(later.time) and every i in 0..j {
        found[i].problem is :negative_stock(_, some(until)) and until < later.time
      }
    }
  }
}

// The limit that an order is flagged for, going by each minute of its wait until the logs end.
pub spec fn limit_for(books: Ledger, order: Order) -> WaitLimit? {
  last = books.entries.last() else return none
  ice_there = blame.minutes_ice_there(books, order, last.time)
  if ice_there >= 8 * 60 { return :ice_there }
  if ice_there + blame.minutes_short(books, order, last.time) >= 16 * 60 { :in_all } else { none }
}

pub spec fn Flag.is_wait_of(self, books: Ledger, order: Order) -> Bool {
  @row == order.row
    and @time == order.time
    and @problem is :long_wait(limit, ended)
    and limit_for(books, order) == limit
    and ended == order.ended
}

// Each order that reaches a limit has its flag, and no such flag is false.
pub spec fn match_waits(found: [Flag], history: History) -> Bool {
  opaque

  every order in history.queue.orders {
    limit_for(history.books, order) is none
      or any flag in found { flag.is_wait_of(history.books, order) }
  }
    and every flag in found {
      flag.problem is not :long_wait(_, _)
        or any order in history.queue.orders { flag.is_wait_of(history.books, order) }
    }
}

// Negative stocks come first, so that lesser flags can't bury them. They're in time order, and
// so are the rest.
pub fn find(history: History) -> List<Flag> {
  claim are_from(result, history.books)
  claim match_waits(result, history)

  books = history.books
  stretches = spells.find(books, :negative_stock)
  prove every spell in stretches {
    spell.covers(books, books.steps[spell.first].time) and goes_negative(books, spell)
  } by {
    prove spell.covers(books, books.steps[spell.first].time)
  }

  found = stretches.map(spell => flag_negative(books, spell)) + lesser_flags(history)
  prove every i, spell in stretches {
    found[i].time == books.steps[spell.first].time
      and found[i].problem is :negative_stock(_, until)
      and until == books.steps.get(spell.end)?.time
      and found[i].is_measured(books)
  }

  prove every i in stretches.size..found.size { found[i].problem is not :negative_stock(_, _) }
  prove every minute: Minute {
    (in_stock(books.entries, minute) < 0) == any flag in found { flag.is_negative_at(minute) }
  }

  found
}

// Whether the stock goes from none or more to below zero as the spell begins.
spec fn goes_negative(books: Ledger, spell: Spell) -> Bool {
  spell.is_in(books)
    and in_stock(books.entries, books.steps[spell.first].time) < 0
    and (spell.first == 0 or in_stock(books.entries, books.steps[spell.first - 1].time) >= 0)
}

fn flag_negative(books: Ledger, spell: Spell) -> Flag {
  proved require goes_negative(books, spell)
  claim result.time == books.steps[spell.first].time
  claim result.problem is :negative_stock(_, until) and until == books.steps.get(spell.end)?.time
  claim result.is_measured(books)

  lowest = -spell.worst(books, :negative_stock)
  Flag.new(books, overdrawing_row(books, spell), :negative_stock(lowest, spell.finish(books)))
}

// The row that first takes a block that isn't there, counting all that was made in its minute.
fn overdrawing_row(books: Ledger, spell: Spell) -> Size {
  proved require goes_negative(books, spell)
  claim result < books.entries.size and books.entries[result].time == books.steps[spell.first].time
  claim books.entries[result].kind is :collected | :discarded and books.entries[result].blocks > 0

  step = books.steps[spell.first]
  var stock = step.totals.made - books.totals_after(spell.first).taken()
  from = books.entries.partition_point(each => each.time < step.time)
  spec to = books.entries.partition_point(each => each.time <= step.time)
  proof minute_overdraws(books, spell, from, to)
  for index in from..books.entries.size {
    invariant index < to and stock >= 0
    invariant stock == step.totals.made - taken_in(books.entries[..index])

    entry = books.entries[index]
    if entry.kind is :collected | :discarded { stock -= entry.blocks }
    if stock < 0 { return index }
  }

  panic("some row made the stock negative")
}

// These are in the order of their rows.
fn lesser_flags(history: History) -> List<Flag> {
  claim every flag in result { flag.problem is not :negative_stock(_, _) }
  claim match_waits(result, history)

  found = odd_collections(history.books, history.queue)
    + excess_cancellations(history.books)
    + long_waits(history)
    + repeats(history.books)
  found.sorted_by(flag => flag.row)
}

fn excess_cancellations(books: Ledger) -> List<Flag> {
  claim every flag in result { flag.problem is :no_order(_) }

  var found = List<Flag>()
  for row, entry in books.entries {
    if entry.kind is not :canceled { continue }
    excess = entry.blocks - books.cut_by_row[row]
    if excess > 0 { found.push(Flag.new(books, row, :no_order(excess))) }
  }

  found
}

fn long_waits(history: History) -> List<Flag> {
  claim every flag in result {
    any order in history.queue.orders { flag.is_wait_of(history.books, order) }
  }

  claim every order in history.queue.orders {
    limit_for(history.books, order) is none
      or any flag in result { flag.is_wait_of(history.books, order) }
  }

  ice_there = blame.ice_there_by_order(history)
  var found = List<Flag>()
  for place, order in history.queue.orders {
    last_minute = history.books.entries[history.books.entries.size - 1].time
    waited = (order.ended else last_minute) - order.time
    proof blame.whole_wait(history, place, last_minute)
    limit = limit_reached(waited, ice_there[place]) else continue
    found.push(Flag.new(history.books, order.row, :long_wait(limit, order.ended)))
  }

  found
}

fn limit_reached(waited: Int, ice_there: Int) -> WaitLimit? {
  if ice_there >= WaitLimit.ice_there.hours * hour { return :ice_there }
  if waited >= WaitLimit.in_all.hours * hour { :in_all } else { none }
}

// Within a minute, the ledger has the rows in the order that their files were named. So of the rows
// that are alike, the first is from the earliest file.
fn repeats(books: Ledger) -> List<Flag> {
  claim every flag in result { flag.problem is :repeats(_) }

  var by_file = Map<Str, List<Size>>(), start = 0
  for rows in books.entries.chunks_by(entry => entry.time) {
    if rows.any(entry => entry.file != rows[0].file) {
      var first_file = Map<(Kind, u32, Text), Str>()
      for index, entry in rows {
        key = (entry.kind, entry.blocks, unicode.name_key(entry.crew))
        if first_file.get_or_insert(key, entry.file) != entry.file {
          by_file.get_or_insert(entry.file, []).push(start + index)
        }
      }
    }

    start += rows.size
  }

  by_file.map((_, rows) => Flag.new(books, rows[0], :repeats(rows.size)))
}

fn odd_collections(books: Ledger, queue: Queue) -> List<Flag> {
  claim every flag in result { flag.problem is :unrequested(_) | :out_of_turn(_) }

  // By minute and crew, the blocks that the crew is credited with, less those that it collected.
  var net = Map<(Minute, Text), Int>()
  var found = List<Flag>(), collected = 0
  for row, entry in books.entries {
    if entry.kind is not :collected or entry.blocks == 0 { continue }
    credits = credits_for(queue, entry, collected)
    collected += entry.blocks
    unrequested = entry.blocks - credits.sum(credit => credit.blocks)

    // Most rows are credited in full to their own crew, which nets to nothing.
    if unrequested == 0 and credits.all(credit => credit.crew == entry.crew) { continue }
    net.get_or_insert(crew_in(entry.time, entry.crew), 0) -= entry.blocks
    for credit in credits {
      net.get_or_insert(crew_in(entry.time, credit.crew), 0) += credit.blocks
    }

    if unrequested > 0 { found.push(Flag.new(books, row, :unrequested(unrequested))) }

    if credits.first_where(credit => are_different_crews(credit.crew, entry.crew)) is some(other) {
      found.push(Flag.new(books, row, :out_of_turn(other.crew)))
    }
  }

  // A minute's rows take effect together, so a crew that came out even wasn't out of turn.
  found.filter(flag => {
    entry = books.entries[flag.row]
    flag.problem is not :out_of_turn(_) or net[crew_in(entry.time, entry.crew)] < 0
  })
}

fn crew_in(minute: Minute, crew: Str) -> (Minute, Text) { (minute, unicode.name_key(crew)) }

// The part of a collection that goes to one order.
data Credit { crew: Str, blocks: Int }

// `before` is how many blocks were collected ahead of this row's.
fn credits_for(queue: Queue, entry: Entry, before: Int) -> List<Credit> {
  after = before + entry.blocks
  served = queue.orders[
    queue.filled_by(before)..queue.orders.partition_point(order => order.ahead < after)
  ]
  served
    .map(order => Credit {
      crew: order.crew,
      blocks: min(order.end(), after) - max(order.ahead, before),
    })
    .filter(credit => credit.blocks > 0)
}

fn are_different_crews(a: Str, b: Str) -> Bool {
  a != b and not a.is_empty() and not b.is_empty() and unicode.name_key(a) != unicode.name_key(b)
}
