// Lemmas for the claims on shortages.
part of shortages

// The same crews are short in every minute between two rows.
proof fn steady_loss(books: Ledger, line: Queue, start: Int, from: Int, to: Int) {
  require line.is_from(books.entries) and start <= from <= to
  require every entry in books.entries { not (from < entry.time < to) }
  claim minutes_lost(books, line, start, to)
    == minutes_lost(books, line, start, from)
      + short_count(books.entries, line.orders, from) * (to - from)
  decreases to - from

  if from < to {
    steady_loss(books, line, start, from, to - 1)
    ledger.nothing_changes(books.entries, from, to - 1)
    queue.orders_have_rows(line, books.entries)
  }
}

// If the last higher stock was too long ago, so were all the others.
proof fn nearest_is_enough(steps: [Step], at: Int, found: Size?) {
  require is_rising(steps) and 0 <= at < steps.size
  require is_last_above(steps, at, level(steps[at]), found)
  claim if found is some(high) and was_lately_higher(steps, high, at) {
    top_of(steps, at) == top_of(steps, high)
  } else {
    top_of(steps, at) == at and every high in 0..at { not was_lately_higher(steps, high, at) }
  }

  if found is some(high) and was_lately_higher(steps, high, at) {
    spec before = range_list(0, at)
    prove before[high] == high and was_lately_higher(steps, before[high], at)
  }
}

proof fn never_regains_top(steps: [Step], at: Int) {
  require is_rising(steps) and 0 <= at < steps.size
  claim every k in top_of(steps, at) + 1..=at { level(steps[k]) < level(steps[top_of(steps, at)]) }
  decreases at

  if range_list(0, at).find_last_where(each => was_lately_higher(steps, each, at)) is some(high) {
    never_regains_top(steps, high)
  }
}

// What's true of a fall's steps is true of all its minutes.
proof fn below_the_top(books: Ledger, top: Int, bottom: Int) {
  require 0 <= top < bottom < books.steps.size and top == top_of(books.steps, bottom)

  spec began = books.steps[top + 1].time
  claim ledger.agrees(books.steps[top].totals, books.entries, began - 1)
  claim every minute in began..=books.steps[bottom].time {
    in_stock(books.entries, minute) < level(books.steps[top])
  } by {
    never_regains_top(books.steps, bottom)
    ledger.nothing_changes(books.entries, books.steps[spells.step_for(books, minute)].time, minute)
  }

  ledger.nothing_changes(books.entries, books.steps[top].time, began - 1)
}
