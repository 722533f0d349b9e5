// Flags the orders that waited so long that a crew has probably left.
import ../blame
import ../clock { hour }
import ../flags { Flag }
import ../history { History }
import ../ledger { Ledger }
import ../queue { Order }

// No crew stands this long beside its ice, or waits this long in all, so the blocks are probably
// owed to one that has sailed.
pub table WaitLimit | hours: Int {
  ice_there         | 8
  in_all            | 16
}

// The limit that an order is flagged for, going by each minute of its wait until the logs end.
pub spec fn limit_for(books: Ledger, order: Order) -> WaitLimit? {
  last = books.entries.last() else return none
  ice_there = blame.minutes_ice_there(books, order, last.time)
  if ice_there >= 8 * 60 { return :ice_there }
  if ice_there + blame.minutes_short(books, order, last.time) >= 16 * 60 { :in_all } else { none }
}

pub spec fn is_wait_of(flag: Flag, books: Ledger, order: Order) -> Bool {
  flag.row == order.row
    and flag.time == order.time
    and flag.problem is :long_wait(limit, ended)
    and limit_for(books, order) == limit
    and ended == order.ended
}

// Each order that reaches a limit has its flag, and no such flag is false.
pub spec fn are_flagged(found: [Flag], history: History) -> Bool {
  opaque

  History { books, queue, .. } = history
  every order in queue.orders {
    limit_for(books, order) is none or any flag in found { is_wait_of(flag, books, order) }
  }
    and every flag in found {
      flag.problem is not :long_wait(_, _)
        or any order in queue.orders { is_wait_of(flag, books, order) }
    }
}

pub fn find(history: History) -> List<Flag> {
  claim flags.are_dated(result, history.books)
  claim every flag in result {
    any order in history.queue.orders { is_wait_of(flag, history.books, order) }
  }

  claim every order in history.queue.orders {
    limit_for(history.books, order) is none
      or any flag in result { is_wait_of(flag, history.books, order) }
  }

  History { books, queue, .. } = history
  ice_there = blame.ice_there_by_order(history)
  var found = List<Flag>()
  for place, order in queue.orders {
    last_minute = books.entries[books.entries.size - 1].time
    waited = (order.ended else last_minute) - order.time
    proof blame.whole_wait(history, place, last_minute)
    limit = limit_reached(waited, ice_there[place]) else continue
    found.push(Flag.new(books, order.row, :long_wait(limit, order.ended)))
  }

  found
}

fn limit_reached(waited: Int, ice_there: Int) -> WaitLimit? {
  if ice_there >= WaitLimit.ice_there.hours * hour { return :ice_there }
  if waited >= WaitLimit.in_all.hours * hour { :in_all } else { none }
}
