// Finds each shortage, and traces it back to when the stock began falling.
part proofs/shortages

import ./blame { short_count }
import ./clock { Minute, hour }
import ./history { History }
import ./ledger { Ledger, Step, in_stock, logged }
import ./log { Entry }
import ./queue { Queue }
import ./spells { Spell, Trouble, is_during }

// Every batch lifts the stock a little, and every night lifts it more. A lift doesn't end a fall if
// the stock was higher still within this time, which reaches back to the previous day's top. Only
// time with ice in the store counts, so a breakdown doesn't end a fall either.
const longest_lift = 36 * hour

// How the stock got from its top to the start of a shortage.
pub data Fall { began: Minute, from_stock: Int, made: Int, collected: Int, discarded: Int }

pub data Shortage {
  start: Minute,
  // This is none if ice is still short when the logs end.
  finish: Minute?,
  most_lacking: Int,
  // The waiting that's blamed on this shortage, added up over all the crews.
  crew_minutes: Int,
  // This is none if the stock wasn't falling, and the orders just outgrew it.
  fall: Fall?,
  // The stock was negative at some point, so the ice may have been there and not written down.
  is_doubtful: Bool = false,
}

spec fn Shortage.covers(self, minute: Int) -> Bool { is_during(minute, @start, @finish) }

// The crews that are short in each minute from `from` up to `to`, added up.
spec fn crew_minutes_short(history: History, from: Int, to: Int) -> Int {
  decreases max(to - from, 0)

  if to <= from { return 0 }
  crew_minutes_short(history, from, to - 1)
    + short_count(history.books, history.queue.orders, to - 1)
}

// Whether the shortage's figures are the ones that the rows give.
spec fn Shortage.is_measured(self, history: History) -> Bool {
  opaque

  Trouble.shortage.is_worst(@most_lacking, history.books, @start, @finish)
    and @crew_minutes == crew_minutes_short(
      history,
      @start,
      @finish else history.books.entries.last()?.time else @start,
    )
    and @is_doubtful == any minute: Minute {
      @covers(minute) and in_stock(history.books.entries, minute) < 0
    }
}

// The stock is lower in every minute of the fall than just before it, and its blocks are the rows'.
spec fn Fall.leads_to(self, entries: [Entry], start: Int) -> Bool {
  before = @began - 1
  @began <= start
    and @from_stock == in_stock(entries, before)
    and @made == logged(entries, :made, start) - logged(entries, :made, before)
    and @collected == logged(entries, :collected, start) - logged(entries, :collected, before)
    and @discarded == logged(entries, :discarded, start) - logged(entries, :discarded, before)
    and every minute in @began..=start { in_stock(entries, minute) < @from_stock }
}

// Whether the fall begins where the stock leaves the top that `top_of` gives.
spec fn Shortage.is_traced(self, books: Ledger) -> Bool {
  opaque

  at = spells.step_for(books, @start)
  top = top_of(books, at)
  fall = @fall else return top == at
  0 <= top < at and fall.began == books.steps[top + 1].time and fall.leads_to(books.entries, @start)
}

pub spec fn are_from(found: [Shortage], history: History) -> Bool {
  opaque

  // A shortage lasts exactly while some waiting order is short of ice.
  lasts_while_short = every minute: Minute {
    (short_count(history.books, history.queue.orders, minute) > 0)
      == any each in found { each.covers(minute) }
  }

  // They're in order, with a minute or more between them, and none is empty.
  are_whole = every j, later in found {
    later.covers(later.start)
      and every i in 0..j { found[i].finish is some(finish) and finish < later.start }
  }

  lasts_while_short
    and are_whole
    and every each in found { each.is_measured(history) and each.is_traced(history.books) }
}

pub fn find(history: History) -> List<Shortage> {
  claim are_from(result, history)

  History { books, queue, .. } = history
  tops = fall_tops(books)
  stretches = spells.find(books, :shortage)
  found = stretches.map(spell => measure(history, spell, tops[spell.first]))

  prove every minute: Minute {
    (short_count(books, queue.orders, minute) > 0) == any each in found { each.covers(minute) }
  } by {
    blame.short_when_owed(queue, books, minute)
  }

  found
}

// `top` is the step at the top of the fall that leads to the spell.
fn measure(history: History, spell: Spell, top: Size) -> Shortage {
  proved require spell.is_in(history.books)
  proved require top == top_of(history.books, spell.first)
  claim result.start == history.books.steps[spell.first].time
  claim result.finish == history.books.steps.get(spell.end)?.time
  claim result.is_measured(history) and result.is_traced(history.books)

  Shortage {
    start: spell.start(history.books),
    finish: spell.finish(history.books),
    most_lacking: spell.worst(history.books, :shortage),
    crew_minutes: crew_minutes(history, spell),
    fall: fall_between(history.books, top, spell.first),
    is_doubtful: spell.worst(history.books, :negative_stock) > 0,
  }
}

fn crew_minutes(history: History, spell: Spell) -> Int {
  proved require spell.is_in(history.books)
  spec start = history.books.steps[spell.first].time
  spec end = history.books.steps[min(spell.end, history.books.steps.size - 1)].time
  claim result == crew_minutes_short(history, start, end)

  steps = history.books.steps
  var total = 0
  for index in spell.first..min(spell.end, steps.size - 1) {
    (from, to) = (steps[index].time, steps[index + 1].time)
    proof steady_short_count(history, start, from, to)
    total += history.standings[index].short * (to - from)
  }

  total
}

fn fall_between(books: Ledger, top: Size, bottom: Size) -> Fall? {
  proved require bottom < books.steps.size and top == top_of(books, bottom)
  claim (result is none) == (top == bottom)
  claim if result is some(fall) {
    fall.began == books.steps[top + 1].time
      and fall.leads_to(books.entries, books.steps[bottom].time)
  }

  if top == bottom { return none }
  proof below_the_top(books, top, bottom)
  steps = books.steps
  (before, after) = (steps[top].totals, steps[bottom].totals)
  Fall {
    began: steps[top + 1].time,
    from_stock: before.stock(),
    made: after.made - before.made,
    collected: after.collected - before.collected,
    discarded: after.discarded - before.discarded,
  }
}

spec fn level(step: Step) -> Int {
  step.totals.made - step.totals.collected - step.totals.discarded
}

// When the stock came to this step's level. Rows that leave it as it was don't count.
spec fn level_since(steps: [Step], at: Int) -> Int {
  step = steps.get(at) else return 0
  if at > 0 and level(steps[at - 1]) == level(step) {
    level_since(steps, at - 1)
  } else {
    step.time
  }
}

// How many of the minutes before this one ended with some ice in the store.
spec fn minutes_with_ice(entries: [Entry], until: Int) -> Int {
  decreases if entries.is_empty() { 0 } else { max(until - entries[0].time, 0) }

  if entries.is_empty() or until <= entries[0].time { return 0 }
  minutes_with_ice(entries, until - 1) + Int(in_stock(entries, until - 1) > 0)
}

// Whether an earlier step had more in stock, and still had it within 36 hours before this level.
// Only the minutes with ice in the store count.
spec fn was_lately_higher(books: Ledger, high: Int, at: Int) -> Bool {
  0 <= high < at < books.steps.size
    and level(books.steps[high]) > level(books.steps[at])
    and minutes_with_ice(books.entries, level_since(books.steps, at))
        - minutes_with_ice(books.entries, books.steps[high + 1].time)
      <= 36 * 60
}

// Goes back to the latest stock that was lately higher, again and again, until there's none.
spec fn top_of(books: Ledger, at: Int) -> Int {
  claim result <= at and (at < 0 or result >= 0)
  decreases max(at, 0)

  high =
    range_list(0, at).find_last_where(each => was_lately_higher(books, each, at)) else return at
  top_of(books, high)
}

// For each step, the step at the top of the fall that it's part of, or itself if it's in none.
fn fall_tops(books: Ledger) -> List<Size> {
  claim result.size == books.steps.size and every i, top in result { top == top_of(books, i) }

  // A batch doesn't end a fall, so a trace never stops below a stock that was lately higher.
  claim every top in result {
    every high in 0..top { not was_lately_higher(books, high, top) }
  }

  // An empty store never hides a fall. If a trace stops short of a higher stock, the store held ice
  // at some time between the two.
  claim every top in result {
    every high in 0..top {
      if level(books.steps[high]) > level(books.steps[top]) {
        any minute in books.steps[high + 1].time..level_since(books.steps, top) {
          in_stock(books.entries, minute) > 0
        }
      }
    }
  } by {
    ice_time_grows(books.entries, books.steps[high + 1].time, level_since(books.steps, top))
  }

  // The stock never gets back to its top during a fall.
  claim every i, top in result {
    top <= i and every k in top + 1..=i { level(books.steps[k]) < level(books.steps[top]) }
  }

  // A drop in the stock always belongs to a fall, and carries on any that was under way.
  claim every i in 1..books.steps.size {
    if level(books.steps[i]) < level(books.steps[i - 1]) { result[i] == result[i - 1] }
  }

  steps = books.steps
  higher = last_higher(steps)
  iced = time_with_ice(books)
  var tops = List<Size>(), iced_when_reached = 0
  for index, step in steps {
    invariant tops.size == index
    invariant index == 0
      or iced_when_reached == minutes_with_ice(books.entries, level_since(steps, index - 1))

    // Each step takes over the top of an earlier one, which has already been worked out.
    invariant every i, top in tops { top == top_of(books, i) }

    if index == 0 or steps[index - 1].totals.stock() != step.totals.stock() {
      iced_when_reached = iced[index]
    }

    proof nearest_is_enough(books, index, higher[index])
    if higher[index] is some(high) and iced_when_reached - iced[high + 1] <= longest_lift {
      tops.push(tops[high])
    } else {
      tops.push(index)
    }
  }

  tops
}

// For each step, how many minutes the store had held ice before it.
fn time_with_ice(books: Ledger) -> List<Int> {
  claim result.size == books.steps.size
  claim every i, minutes in result {
    minutes == minutes_with_ice(books.entries, books.steps[i].time)
  }

  var so_far = List<Int>(), minutes = 0
  for index, step in books.steps {
    invariant index == books.steps.size
      or minutes == minutes_with_ice(books.entries, books.steps[index].time)

    so_far.push(minutes)
    if books.steps.get(index + 1) is some(next) {
      proof steady_ice(books.entries, step.time, next.time)
      if step.totals.stock() > 0 { minutes += next.time - step.time }
    }
  }

  so_far
}

// Whether `found` is the last step before `end` with more than this stock, or none if there's none.
spec fn is_last_above(steps: [Step], end: Int, stock: Int, found: Size?) -> Bool {
  high = found else return every k in 0..end { level(steps[k]) <= stock }
  high < end
    and level(steps[high]) > stock
    and every k in high + 1..end { level(steps[k]) <= stock }
}

// For each step, the last one before it that had more in stock. This takes linear time, since each
// search jumps over what the earlier ones have ruled out.
fn last_higher(steps: [Step]) -> List<Size?> {
  claim result.size == steps.size
  claim every i, found in result { is_last_above(steps, i, level(steps[i]), found) }

  var higher = List<Size?>()
  for index, step in steps {
    var candidate = Size.of(index - 1)
    while candidate is some(at) and steps[at].totals.stock() <= step.totals.stock() {
      invariant (candidate else -1) < index
      invariant every k in (candidate else -1) + 1..index { level(steps[k]) <= level(step) }

      candidate = higher[at]
    }

    higher.push(candidate)
  }

  higher
}
