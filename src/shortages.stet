// Finds each shortage, and traces it back to when the stock began falling.
import ./blame
import ./clock { Minute, hour }
import ./ledger { Ledger, Step }
import ./queue { Queue }
import ./spells { Spell }

// Every batch lifts the stock a little, and every night lifts it more. A lift doesn't end a fall if
// the stock was higher still within this time, which reaches back to the previous day's top.
const daily_cycle = 36 * hour

// How the stock got from its top to the start of a shortage.
pub data Fall { began: Minute, from_stock: Int, made: Int, collected: Int, discarded: Int }

pub data Shortage {
  start: Minute,
  // This is none if ice is still short when the logs end.
  finish: Minute?,
  most_lacking: Int,
  // The waiting that's blamed on this shortage, added up over all the crews.
  crew_minutes: Int,
  // This is none if the stock wasn't falling, and the orders just outgrew it.
  fall: Fall?,
  // The stock was negative at some point, so the ice may have been there and not written down.
  is_doubtful: Bool = false,
}

pub fn find(books: Ledger, line: Queue) -> List<Shortage> {
  tops = fall_tops(books.steps)
  spells.find(books, :shortage).map(spell => Shortage {
    start: spell.start(books),
    finish: spell.finish(books),
    most_lacking: spell.worst(books, :shortage),
    crew_minutes: crew_minutes(books, line, spell),
    fall: fall_between(books.steps, tops[spell.first], spell.first),
    is_doubtful: spell.worst(books, :negative_stock) > 0,
  })
}

fn crew_minutes(books: Ledger, line: Queue, spell: Spell) -> Int {
  var total = 0
  for index in spell.first..min(spell.end, books.steps.size - 1) {
    step = books.steps[index]
    total += blame.crews_short(line, books, step.time) * (books.steps[index + 1].time - step.time)
  }

  total
}

fn fall_between(steps: [Step], top: Size, bottom: Size) -> Fall? {
  if top == bottom { return none }
  (before, after) = (steps[top].totals, steps[bottom].totals)
  Fall {
    began: steps[top + 1].time,
    from_stock: before.stock(),
    made: after.made - before.made,
    collected: after.collected - before.collected,
    discarded: after.discarded - before.discarded,
  }
}

spec fn level(step: Step) -> Int {
  step.totals.made - step.totals.collected - step.totals.discarded
}

// For each step, the step at the top of the fall that it's part of, or itself if it's in none.
fn fall_tops(steps: [Step]) -> List<Size> {
  claim result.size == steps.size

  // The stock never gets back to its top during a fall.
  claim every i, top in result {
    top <= i and every k in top + 1..=i { level(steps[k]) < level(steps[top]) }
  }

  // A drop in the stock always belongs to a fall, and carries on any that was under way.
  claim every i in 1..steps.size {
    if level(steps[i]) < level(steps[i - 1]) { result[i] == result[i - 1] }
  }

  higher = last_higher(steps)
  var tops = List<Size>(), reached_at = 0
  for index, step in steps {
    invariant tops.size == index

    if index == 0 or steps[index - 1].totals.stock() != step.totals.stock() {
      reached_at = step.time
    }

    if higher[index] is some(high) and reached_at - steps[high + 1].time <= daily_cycle {
      tops.push(tops[high])
    } else {
      tops.push(index)
    }
  }

  tops
}

// Whether `found` is the last step before `end` with more than this stock, or none if there's none.
spec fn is_last_above(steps: [Step], end: Int, stock: Int, found: Size?) -> Bool {
  high = found else return every k in 0..end { level(steps[k]) <= stock }
  high < end
    and level(steps[high]) > stock
    and every k in high + 1..end { level(steps[k]) <= stock }
}

// For each step, the last one before it that had more in stock. This takes linear time, since each
// search jumps over what the earlier ones have ruled out.
fn last_higher(steps: [Step]) -> List<Size?> {
  claim result.size == steps.size
  claim every i, found in result { is_last_above(steps, i, level(steps[i]), found) }

  var higher = List<Size?>()
  for index, step in steps {
    invariant higher.size == index

    var candidate = Size.of(index - 1)
    while candidate is some(at) and steps[at].totals.stock() <= step.totals.stock() {
      invariant (candidate else -1) < index
      invariant every k in (candidate else -1) + 1..index { level(steps[k]) <= level(step) }

      candidate = higher[at]
    }

    higher.push(candidate)
  }

  higher
}
