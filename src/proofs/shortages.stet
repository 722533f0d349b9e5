// Lemmas for the claims on shortages.
part of shortages

// The same crews are short in every minute between two rows.
proof fn steady_short_count(history: History, start: Int, from: Int, to: Int) {
  require start <= from <= to
  require every entry in history.books.entries { not (from < entry.time < to) }
  claim crew_minutes_short(history, start, to)
    == crew_minutes_short(history, start, from)
      + short_count(history.books, history.queue.orders, from) * (to - from)
  decreases to - from

  if from < to {
    steady_short_count(history, start, from, to - 1)
    blame.counts_stand_still(history.books, history.queue, from, to - 1)
  }
}

// Between two rows, the store has ice in every minute or in none.
proof fn steady_ice(entries: [Entry], from: Int, to: Int) {
  require not entries.is_empty() and entries[0].time <= from <= to
  require every entry in entries { not (from < entry.time < to) }
  claim minutes_with_ice(entries, to)
    == minutes_with_ice(entries, from) + if in_stock(entries, from) > 0 { to - from } else { 0 }
  decreases to - from

  if from < to { steady_ice(entries, from, to - 1) }
}

// The count of minutes with ice never goes down, and only goes up when there's ice.
proof fn ice_time_grows(entries: [Entry], from: Int, to: Int) {
  claim if minutes_with_ice(entries, from) < minutes_with_ice(entries, to) {
    any minute in from..to { in_stock(entries, minute) > 0 }
  }

  claim from > to or minutes_with_ice(entries, from) <= minutes_with_ice(entries, to)
  decreases (to - from).abs()

  if from < to { ice_time_grows(entries, from, to - 1) }
  if from > to { ice_time_grows(entries, from - 1, to) }
}

// If the last higher stock was too long ago, so were all the others.
proof fn nearest_is_enough(books: Ledger, at: Int, found: Size?) {
  require 0 <= at < books.steps.size
  require is_last_above(books.steps, at, level(books.steps[at]), found)
  claim if found is some(high) and was_lately_higher(books, high, at) {
    top_of(books, at) == top_of(books, high)
  } else {
    top_of(books, at) == at and every high in 0..at { not was_lately_higher(books, high, at) }
  }

  if found is some(high) {
    prove every earlier in 0..high {
      minutes_with_ice(books.entries, books.steps[earlier + 1].time)
        <= minutes_with_ice(books.entries, books.steps[high + 1].time)
    } by {
      ice_time_grows(books.entries, books.steps[earlier + 1].time, books.steps[high + 1].time)
    }
  }

  if found is some(high) and was_lately_higher(books, high, at) {
    spec before = range_list(0, at)
    prove before[high] == high and was_lately_higher(books, before[high], at)
  }
}

proof fn never_regains_top(books: Ledger, at: Int) {
  require 0 <= at < books.steps.size
  claim every k in top_of(books, at) + 1..=at {
    level(books.steps[k]) < level(books.steps[top_of(books, at)])
  }

  decreases at

  if range_list(0, at).find_last_where(each => was_lately_higher(books, each, at)) is some(high) {
    never_regains_top(books, high)
    prove every k in high + 1..at { level(books.steps[k]) <= level(books.steps[at]) } by {
      ice_time_grows(books.entries, books.steps[high + 1].time, books.steps[k + 1].time)
    }
  }
}

// What's true of a fall's steps is true of all its minutes.
proof fn below_the_top(books: Ledger, top: Int, bottom: Int) {
  require 0 <= top < bottom < books.steps.size and top == top_of(books, bottom)

  spec began = books.steps[top + 1].time
  claim ledger.agrees(books.steps[top].totals, books.entries, books.cuts, began - 1)
  claim every minute in began..=books.steps[bottom].time {
    in_stock(books.entries, minute) < level(books.steps[top])
  } by {
    never_regains_top(books, bottom)
    ledger.nothing_changes(
      books.entries,
      books.cuts,
      books.steps[spells.step_for(books, minute)].time,
      minute,
    )
  }

  ledger.nothing_changes(books.entries, books.cuts, books.steps[top].time, began - 1)
}
