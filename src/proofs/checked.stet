// Lemmas for the flags that stay on a checked day.
part of checked

spec fn is_negative(flag: Flag) -> Bool { flag.problem is :negative_stock(_, _) }

// No negative stock is left out, so those at the front of the list keep their positions.
proof fn front_stays(found: [Flag], day: Minute) {
  require every j, later in found {
    if is_negative(later) {
      every i in 0..j { is_negative(found[i]) }
    }
  }

  spec kept = found.filter(flag => not is_checked(flag, day))
  claim kept.size <= found.size
  claim every i, flag in found {
    if is_negative(flag) { i < kept.size and kept[i] == flag }
  }

  claim every i, flag in kept {
    if is_negative(flag) { found[i] == flag }
  }

  if found.size > 0 { front_stays(found[..found.size - 1], day) }
}

proof fn negative_stocks_stay(found: [Flag], books: Ledger, day: Minute) {
  require negative_stocks.are_flagged(found, books)
  claim negative_stocks.are_flagged(found.filter(flag => not is_checked(flag, day)), books)

  front_stays(found, day)
}

// No wait ends before its request.
proof fn later_flags_are_unchecked(found: [Flag], history: History, day: Minute) {
  require long_waits.are_flagged(found, history)
  claim every flag in found {
    if flag.time >= day + 24 * 60 { not is_checked(flag, day) }
  }

  prove every order in history.queue.orders { order.time <= (order.ended else order.time) } by {
    ended_were_placed(history.queue, history.books, order.ended else order.time)
  }
}

proof fn unfinished_waits_are_unchecked(
  found: [Flag],
  history: History,
  day: Minute,
  minute: Minute,
) {
  require long_waits.are_flagged(found, history) and minute == day + 23 * 60 + 59

  spec books = history.books
  claim every order in history.queue.orders {
    if long_waits.limit_for(books, order) is not none and order.still_needs(books, minute) > 0 {
      any flag in found {
        long_waits.is_wait_of(flag, books, order) and not is_checked(flag, day)
      }
    }
  }

  ended_were_placed(history.queue, books, minute)
}
