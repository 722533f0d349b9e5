// Finds the unbroken stretches of time in which something was wrong.
part proofs/spells

import ./clock { Minute }
import ./ledger { Ledger, Totals, in_stock, owed }

pub type Trouble = negative_stock | shortage

// How many blocks are lacking. The trouble is there whenever this is above 0.
pub fn Trouble.depth(self, totals: Totals) -> Int {
  claim self is :shortage or (result > 0) == (totals.collected + totals.discarded > totals.made)
  claim self is :negative_stock
    or (result > 0) == (totals.owed() > 0 and totals.owed() > totals.stock())

  match self {
    :negative_stock => -totals.stock()
    :shortage => totals.owed() - max(totals.stock(), 0)
  }
}

// The same figure, read straight from the rows of the log.
pub spec fn Trouble.depth_at(self, books: Ledger, minute: Int) -> Int {
  match self {
    :negative_stock => -in_stock(books.entries, minute)
    :shortage => owed(books.entries, books.cuts, minute) - max(in_stock(books.entries, minute), 0)
  }
}

// A stretch with no `finish` goes on for good.
pub spec fn is_during(minute: Int, start: Int, finish: Minute?) -> Bool {
  start <= minute and (finish is none or finish is some(end) and minute < end)
}

// Whether this is the greatest depth of any minute in the stretch.
pub spec fn Trouble.is_worst(self, depth: Int, books: Ledger, start: Int, finish: Minute?) -> Bool {
  every minute: Minute {
    if is_during(minute, start, finish) { @depth_at(books, minute) <= depth }
  }
    and any minute: Minute {
      is_during(minute, start, finish) and @depth_at(books, minute) == depth
    }
}

// The step that's in force at this minute, or -1 before the first.
pub spec fn step_for(books: Ledger, minute: Int) -> Int {
  claim -1 <= result < books.steps.size
  claim every i in 0..books.steps.size { (books.steps[i].time <= minute) == (i <= result) }

  books.steps.find_last_where(step => step.time <= minute) else -1
}

// The ledger's steps from `first`, up to but not including `end`.
pub data Spell { first: Size, end: Size }

pub spec fn Spell.is_in(self, books: Ledger) -> Bool { @first < @end <= books.steps.size }

pub spec fn Spell.covers(self, books: Ledger, minute: Int) -> Bool {
  @is_in(books) and is_during(minute, books.steps[@first].time, books.steps.get(@end)?.time)
}

// No spell is empty, they're in order, and any two have a step between them. So none is split or
// repeated.
pub spec fn are_apart(spells: [Spell], step_count: Int) -> Bool {
  every j, spell in spells {
    spell.first < spell.end <= step_count and every i in 0..j { spells[i].end < spell.first }
  }
}

pub fn find(books: Ledger, trouble: Trouble) -> List<Spell> {
  claim are_apart(result, books.steps.size)

  // No troubled minute is missed, and no other minute is included.
  claim every minute: Minute {
    (trouble.depth_at(books, minute) > 0) == any spell in result { spell.covers(books, minute) }
  }

  spells = troubled_runs(books, trouble)
  prove every minute: Minute {
    (trouble.depth_at(books, minute) > 0) == any spell in spells { spell.covers(books, minute) }
  } by {
    depth_holds(books, trouble, minute)
  }

  spells
}

spec fn is_troubled(books: Ledger, trouble: Trouble, index: Int) -> Bool {
  books.steps.get(index) is some(step) and trouble.depth_at(books, step.time) > 0
}

fn troubled_runs(books: Ledger, trouble: Trouble) -> List<Spell> {
  claim are_apart(result, books.steps.size)
  claim every i in 0..books.steps.size {
    is_troubled(books, trouble, i) == any spell in result { spell.first <= i < spell.end }
  }

  var spells = List<Spell>(), first = 0
  for index, step in books.steps {
    invariant 0 <= first <= index and are_apart(spells, books.steps.size)
    invariant every spell in spells { spell.end < first }
    invariant every i in first..index { is_troubled(books, trouble, i) }
    invariant every i in 0..first {
      is_troubled(books, trouble, i) == any spell in spells { spell.first <= i < spell.end }
    }

    if trouble.depth(step.totals) <= 0 {
      if first < index { spells.push(Spell { first, end: index }) }
      first = index + 1
    }
  }

  if first < books.steps.size { spells.push(Spell { first, end: books.steps.size }) }
  spells
}

pub fn Spell.start(self, books: Ledger) -> Minute { books.steps[@first].time }

// Returns none if the trouble is still there when the logs end.
pub fn Spell.finish(self, books: Ledger) -> Minute? { books.steps.get(@end)?.time }

pub fn Spell.worst(self, books: Ledger, trouble: Trouble) -> Int {
  proved require @is_in(books)
  claim trouble.is_worst(result, books, books.steps[@first].time, books.steps.get(@end)?.time)

  depths = books.steps[@first..@end].map(step => trouble.depth(step.totals))
  worst = depths.max() else panic("a spell has at least one step")
  prove every i in @first..@end {
    depths[i - @first] == trouble.depth_at(books, books.steps[i].time)
  }

  prove every minute: Minute {
    if @covers(books, minute) { trouble.depth_at(books, minute) <= worst }
  } by {
    depth_holds(books, trouble, minute)
    prove depths[step_for(books, minute) - @first] <= worst
  }

  proof if depths.find_where(depth => depth == worst) is some(at) {
    prove @covers(books, books.steps[@first + at].time)
    prove trouble.depth_at(books, books.steps[@first + at].time) == worst
  }

  worst
}
