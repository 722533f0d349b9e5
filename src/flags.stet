// Finds what the manager should check in her logs.
import unicode
import ./clock { Minute }
import ./flags/long_waits { WaitLimit }
import ./flags/negative_stocks
import ./history { History }
import ./ledger { Ledger }
import ./log { Entry, Kind }
import ./queue { Queue }

pub type Problem =
  // `until` is none if the stock never recovers.
  | negative_stock(lowest: Int, until: Minute?)
  | unrequested(blocks: Int)
  | no_order(blocks: Int)
  | out_of_turn(credited_to: Text)
  // `ended` is none if the order is still open.
  | long_wait(limit: WaitLimit, ended: Minute?)
  | repeats(rows: Int)

// `row` is the position of the flagged row among the ledger's entries, and `time` is its minute.
pub data Flag { row: Size, time: Minute, problem: Problem }

pub fn Flag.new(books: Ledger, row: Size, take problem: Problem) -> Flag {
  Flag { row, time: books.entries[row].time, problem }
}

pub fn Flag.entry(self, books: Ledger) -> read Entry { books.entries[@row] }

// Negative stocks come first, so that lesser flags can't bury them. They're in time order, and
// so are the rest.
pub fn find(history: History) -> List<Flag> {
  claim negative_stocks.are_flagged(result, history.books)
  claim long_waits.are_flagged(result, history)

  negative_stocks.find(history.books) + lesser_flags(history)
}

// These are in the order of their rows.
fn lesser_flags(history: History) -> List<Flag> {
  claim every flag in result { flag.problem is not :negative_stock(_, _) }
  claim long_waits.are_flagged(result, history)

  found = odd_collections(history.books, history.queue)
    + excess_cancellations(history.books)
    + long_waits.find(history)
    + repeats(history.books)
  found.sorted_by(flag => flag.row)
}

fn excess_cancellations(books: Ledger) -> List<Flag> {
  claim every flag in result { flag.problem is :no_order(_) }

  var found = List<Flag>()
  for row, entry in books.entries {
    if entry.kind is not :canceled { continue }
    excess = entry.blocks - books.cut_by_row[row]
    if excess > 0 { found.push(Flag.new(books, row, :no_order(excess))) }
  }

  found
}

// Within a minute, the ledger has the rows in the order that their files were named. So of the rows
// that are alike, the first is from the earliest file.
fn repeats(books: Ledger) -> List<Flag> {
  claim every flag in result { flag.problem is :repeats(_) }

  var by_file = Map<Str, List<Size>>(), start = 0
  for rows in books.entries.chunks_by(entry => entry.time) {
    if rows.any(entry => entry.file != rows[0].file) {
      var first_file = Map<(Kind, u32, Text), Str>()
      for index, entry in rows {
        key = (entry.kind, entry.blocks, unicode.name_key(entry.crew))
        if first_file.get_or_insert(key, entry.file) != entry.file {
          by_file.get_or_insert(entry.file, []).push(start + index)
        }
      }
    }

    start += rows.size
  }

  by_file.map((_, rows) => Flag.new(books, rows[0], :repeats(rows.size)))
}

fn odd_collections(books: Ledger, queue: Queue) -> List<Flag> {
  claim every flag in result { flag.problem is :unrequested(_) | :out_of_turn(_) }

  // By minute and crew, the blocks that the crew is credited with, less those that it collected.
  var net = Map<(Minute, Text), Int>()
  var found = List<Flag>(), collected = 0
  for row, entry in books.entries {
    if entry.kind is not :collected or entry.blocks == 0 { continue }
    credits = credits_for(queue, entry, collected)
    collected += entry.blocks
    unrequested = entry.blocks - credits.sum(credit => credit.blocks)

    // Most rows are credited in full to their own crew, which nets to nothing.
    if unrequested == 0 and credits.all(credit => credit.crew == entry.crew) { continue }
    net.get_or_insert(crew_in(entry.time, entry.crew), 0) -= entry.blocks
    for credit in credits {
      net.get_or_insert(crew_in(entry.time, credit.crew), 0) += credit.blocks
    }

    if unrequested > 0 { found.push(Flag.new(books, row, :unrequested(unrequested))) }

    if credits.first_where(credit => are_different_crews(credit.crew, entry.crew)) is some(other) {
      found.push(Flag.new(books, row, :out_of_turn(other.crew)))
    }
  }

  // A minute's rows take effect together, so a crew that came out even wasn't out of turn.
  found.filter(flag => {
    entry = books.entries[flag.row]
    flag.problem is not :out_of_turn(_) or net[crew_in(entry.time, entry.crew)] < 0
  })
}

fn crew_in(minute: Minute, crew: Str) -> (Minute, Text) { (minute, unicode.name_key(crew)) }

// The part of a collection that goes to one order.
data Credit { crew: Str, blocks: Int }

// `before` is how many blocks were collected ahead of this row's.
fn credits_for(queue: Queue, entry: Entry, before: Int) -> List<Credit> {
  after = before + entry.blocks
  served = queue.orders[
    queue.filled_by(before)..queue.orders.partition_point(order => order.ahead < after)
  ]
  served
    .map(order => Credit {
      crew: order.crew,
      blocks: min(order.end(), after) - max(order.ahead, before),
    })
    .filter(credit => credit.blocks > 0)
}

fn are_different_crews(a: Str, b: Str) -> Bool {
  a != b and not a.is_empty() and not b.is_empty() and unicode.name_key(a) != unicode.name_key(b)
}
