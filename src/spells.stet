// Finds the unbroken stretches of time in which something was wrong.
import ./clock { Minute }
import ./ledger { Ledger, Step, Totals }

pub type Trouble = negative_stock | shortage

// How many blocks are lacking. The trouble is there whenever this is above 0.
pub fn Trouble.depth(self, totals: Totals) -> Int {
  claim self is :shortage or (result > 0) == (totals.collected + totals.discarded > totals.made)
  claim self is :negative_stock
    or (result > 0) == (totals.owed() > 0 and totals.owed() > totals.stock())

  match self {
    :negative_stock => -totals.stock()
    :shortage => totals.owed() - max(totals.stock(), 0)
  }
}

// The ledger's steps from `first`, up to but not including `end`.
pub data Spell { first: Size, end: Size }

pub fn find(steps: [Step], trouble: Trouble) -> List<Spell> {
  // No troubled step is missed, and no other step is included.
  claim every i in 0..steps.size {
    (trouble.depth(steps[i].totals) > 0) == any spell in result { spell.first <= i < spell.end }
  }

  var spells = List<Spell>(), first = 0
  for index, step in steps {
    invariant 0 <= first <= index
    invariant every spell in spells { spell.end <= first }
    invariant every i in first..index { trouble.depth(steps[i].totals) > 0 }
    invariant every i in 0..first {
      (trouble.depth(steps[i].totals) > 0) == any spell in spells { spell.first <= i < spell.end }
    }

    if trouble.depth(step.totals) <= 0 {
      if first < index { spells.push(Spell { first, end: index }) }
      first = index + 1
    }
  }

  if first < steps.size { spells.push(Spell { first, end: steps.size }) }
  spells
}

pub fn Spell.start(self, books: Ledger) -> Minute { books.steps[@first].time }

// Returns none if the trouble is still there when the logs end.
pub fn Spell.finish(self, books: Ledger) -> Minute? { books.steps.get(@end)?.time }

pub fn Spell.worst(self, books: Ledger, trouble: Trouble) -> Int {
  books.steps[@first..@end].map(step => trouble.depth(step.totals)).max()
    else panic("a spell has at least one step")
}
