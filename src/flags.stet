// Finds what the manager should check in her logs.
import unicode
import ./clock { Minute }
import ./flags/collections
import ./flags/long_waits { WaitLimit }
import ./flags/negative_stocks
import ./history { History }
import ./ledger { Ledger }
import ./log { Entry, Kind }

pub type Problem =
  // `until` is none if the stock never recovers.
  | negative_stock(lowest: Int, until: Minute?)
  | unrequested(blocks: Int)
  | no_order(blocks: Int)
  | out_of_turn(credited_to: Text)
  // `ended` is none if the order is still open.
  | long_wait(limit: WaitLimit, ended: Minute?)
  | repeats(rows: Int)

// `row` is the position of the flagged row among the ledger's entries, and `time` is its minute.
pub data Flag { row: Size, time: Minute, problem: Problem }

pub fn Flag.new(books: Ledger, row: Size, take problem: Problem) -> Flag {
  Flag { row, time: books.entries[row].time, problem }
}

pub fn Flag.entry(self, books: Ledger) -> read Entry { books.entries[@row] }

// Negative stocks come first, so that lesser flags can't bury them. They're in time order, and
// so are the rest.
pub fn find(history: History) -> List<Flag> {
  claim negative_stocks.are_flagged(result, history.books)
  claim long_waits.are_flagged(result, history)

  negative_stocks.find(history.books) + lesser_flags(history)
}

// These are in the order of their rows.
fn lesser_flags(history: History) -> List<Flag> {
  claim every flag in result { flag.problem is not :negative_stock(_, _) }
  claim long_waits.are_flagged(result, history)

  found = collections.find(history)
    + excess_cancellations(history.books)
    + long_waits.find(history)
    + repeats(history.books)
  found.sorted_by(flag => flag.row)
}

fn excess_cancellations(books: Ledger) -> List<Flag> {
  claim every flag in result { flag.problem is :no_order(_) }

  var found = List<Flag>()
  for row, entry in books.entries {
    if entry.kind is not :canceled { continue }
    excess = entry.blocks - books.cut_by_row[row]
    if excess > 0 { found.push(Flag.new(books, row, :no_order(excess))) }
  }

  found
}

// Within a minute, the ledger has the rows in the order that their files were named. So of the rows
// that are alike, the first is from the earliest file.
fn repeats(books: Ledger) -> List<Flag> {
  claim every flag in result { flag.problem is :repeats(_) }

  var by_file = Map<Str, List<Size>>(), start = 0
  for rows in books.entries.chunks_by(entry => entry.time) {
    if rows.any(entry => entry.file != rows[0].file) {
      var first_file = Map<(Kind, u32, Text), Str>()
      for index, entry in rows {
        key = (entry.kind, entry.blocks, unicode.name_key(entry.crew))
        if first_file.get_or_insert(key, entry.file) != entry.file {
          by_file.get_or_insert(entry.file, []).push(start + index)
        }
      }
    }

    start += rows.size
  }

  by_file.map((_, rows) => Flag.new(books, rows[0], :repeats(rows.size)))
}
