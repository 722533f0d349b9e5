// Lists what the manager should check in her logs. The modules in flags/ find each kind.
import ./clock { Minute }
import ./flags/collections
import ./flags/excess_cancellations
import ./flags/long_waits { WaitLimit }
import ./flags/negative_stocks
import ./flags/repeats
import ./history { History }
import ./ledger { Ledger }
import ./log { Entry }

pub type Problem =
  // `until` is none if the stock never recovers.
  | negative_stock(lowest: Int, until: Minute?)
  | unrequested(blocks: Int)
  | no_order(blocks: Int)
  | out_of_turn(credited_to: Text)
  // `ended` is none if the order is still open.
  | long_wait(limit: WaitLimit, ended: Minute?)
  | repeats(rows: Int)

// `row` is the position of the flagged row among the ledger's entries, and `time` is its minute.
pub data Flag { row: Size, time: Minute, problem: Problem }

pub fn Flag.new(books: Ledger, row: Size, take problem: Problem) -> Flag {
  Flag { row, time: books.entries[row].time, problem }
}

pub fn Flag.entry(self, books: Ledger) -> read Entry { books.entries[@row] }

// Whether each flag has its row's minute.
pub spec fn are_dated(found: [Flag], books: Ledger) -> Bool {
  every flag in found { books.entries.get(flag.row)?.time == flag.time }
}

// Negative stocks come first, so that lesser flags can't bury them. They're in time order, and
// so are the rest.
pub fn find(history: History) -> List<Flag> {
  claim negative_stocks.are_flagged(result, history.books)
  claim long_waits.are_flagged(result, history)
  claim are_dated(result, history.books)

  negative_stocks.find(history.books) + lesser_flags(history)
}

// These are in the order of their rows.
fn lesser_flags(history: History) -> List<Flag> {
  claim every flag in result { flag.problem is not :negative_stock(_, _) }
  claim long_waits.are_flagged(result, history)
  claim are_dated(result, history.books)

  found = collections.find(history)
    + excess_cancellations.find(history.books)
    + long_waits.find(history)
    + repeats.find(history.books)
  found.sorted_by(flag => flag.row)
}
