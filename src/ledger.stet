// The running totals, which are the heights of the cumulative curves at any minute.
import ./cancellations { Cancellations }
import ./clock { Minute }
import ./log { Entry, Kind }

// The blocks that have been counted by the end of a minute.
pub data Totals {
  made: Int = 0,
  requested: Int = 0,
  collected: Int = 0,
  discarded: Int = 0,
  // Blocks that were collected when no request was open for them.
  unrequested: Int = 0,
}

pub fn Totals.taken(self) -> Int { @collected + @discarded }

// This is negative if the logs have more ice leaving than was made.
pub fn Totals.stock(self) -> Int { @made - @taken() }

// Blocks collected with no request count as wanted on the spot, or they would fill a later order.
pub fn Totals.wanted(self) -> Int { @requested + @unrequested }

// The blocks that waiting crews have yet to collect.
pub fn Totals.owed(self) -> Int { @wanted() - @collected }

// The totals from this minute until the next step. All of a minute's rows make one step, since a
// log can't be trusted to have them in order.
pub data Step { time: Minute, totals: Totals }

// The blocks in all the rows of one kind, up to and including a minute.
pub spec fn logged(entries: [Entry], kind: Kind, until: Int) -> Int {
  entries.sum(entry => if entry.kind == kind and entry.time <= until { entry.blocks } else { 0 })
}

pub spec fn in_stock(entries: [Entry], minute: Int) -> Int {
  logged(entries, :made, minute)
    - logged(entries, :collected, minute)
    - logged(entries, :discarded, minute)
}

// The blocks that crews have asked for and not yet had, by the end of a minute. Each minute adds
// its requests and takes off its collections, and a collection can't pay off a request that's to
// come.
pub spec fn owed(entries: [Entry], minute: Int) -> Int {
  claim result >= 0
  decreases if entries.is_empty() { 0 } else { max(minute + 1 - entries[0].time, 0) }

  if entries.is_empty() or minute < entries[0].time { return 0 }
  asked = logged(entries, :requested, minute) - logged(entries, :requested, minute - 1)
  given = logged(entries, :collected, minute) - logged(entries, :collected, minute - 1)
  max(owed(entries, minute - 1) + asked - given, 0)
}

// The blocks that have been collected and didn't pay off any request.
pub spec fn unrequested(entries: [Entry], minute: Int) -> Int {
  logged(entries, :collected, minute)
    - (logged(entries, :requested, minute) - owed(entries, minute))
}

pub spec fn agrees(totals: Totals, entries: [Entry], until: Int) -> Bool {
  totals.made == logged(entries, :made, until)
    and totals.requested == logged(entries, :requested, until)
    and totals.collected == logged(entries, :collected, until)
    and totals.discarded == logged(entries, :discarded, until)
    and totals.unrequested == unrequested(entries, until)
}

pub spec fn is_in_time_order(entries: [Entry]) -> Bool {
  every j in 0..entries.size {
    every i in 0..j { entries[i].time <= entries[j].time }
  }
}

pub spec fn is_rising(steps: [Step]) -> Bool {
  every j in 0..steps.size {
    every i in 0..j { steps[i].time < steps[j].time }
  }
}

pub type Ledger {
  pub readonly entries: List<Entry>,
  pub readonly cancellations: Cancellations,
  pub readonly steps: List<Step>,
}
  claim @cancellations.is_from(@entries)
  claim is_in_time_order(@entries) and is_rising(@steps)
  claim every step in @steps { agrees(step.totals, @entries, step.time) }
  claim every entry in @entries {
    any step in @steps { step.time == entry.time }
  }
  claim @steps.first()?.time == @entries.first()?.time
    and @steps.last()?.time == @entries.last()?.time

// Rows of the same minute stay in the order they're given.
pub fn Ledger.new(take entries: List<Entry>) -> Ledger {
  // No row is lost or counted twice.
  claim is_permutation(result.entries, old entries)
  claim keeps_ties(result.entries, old entries, (a, b) => a.time < b.time)

  entries.sort_by_int(entry => entry.time)
  cancellations = Cancellations.new(entries)
  steps = running_totals(entries)
  Ledger { entries, cancellations, steps }
}

fn running_totals(entries: [Entry]) -> List<Step> {
  proved require is_in_time_order(entries)
  claim is_rising(result)
  claim every step in result { agrees(step.totals, entries, step.time) }
  claim every entry in entries {
    any step in result { step.time == entry.time }
  }

  claim result.first()?.time == entries.first()?.time
    and result.last()?.time == entries.last()?.time

  var steps = List<Step>(), totals = Totals {}
  for index, entry in entries {
    invariant index == entries.size or every step in steps { step.time < entries[index].time }
    invariant every i in 0..index {
      (index < entries.size and entries[i].time == entries[index].time)
        or any step in steps { step.time == entries[i].time }
    }

    invariant every step in steps {
      index > 0 and entries[0].time <= step.time <= entries[index - 1].time
    }

    invariant totals.made == all_logged(entries[..index], :made)
    invariant totals.requested == all_logged(entries[..index], :requested)
    invariant totals.collected == all_logged(entries[..index], :collected)
    invariant totals.discarded == all_logged(entries[..index], :discarded)
    invariant index == entries.size
      or totals.unrequested == unrequested(entries, entries[index].time - 1)

    match entry.kind {
      :made => totals.made += entry.blocks
      :requested => totals.requested += entry.blocks
      :collected => totals.collected += entry.blocks
      :discarded => totals.discarded += entry.blocks
      :canceled => {}
    }

    if index + 1 == entries.size or entries[index + 1].time > entry.time {
      totals.unrequested = max(totals.unrequested, totals.collected - totals.requested)
      proof logged_is_prefix(entries, index + 1, entry.time, :made)
      proof logged_is_prefix(entries, index + 1, entry.time, :requested)
      proof logged_is_prefix(entries, index + 1, entry.time, :collected)
      proof logged_is_prefix(entries, index + 1, entry.time, :discarded)
      proof if index + 1 < entries.size {
        nothing_changes(entries, entry.time, entries[index + 1].time - 1)
      }

      steps.push(Step { time: entry.time, totals })
    }
  }

  steps
}

pub spec fn all_logged(entries: [Entry], kind: Kind) -> Int {
  entries.sum(entry => if entry.kind == kind { entry.blocks } else { 0 })
}

proof fn logged_is_prefix(entries: [Entry], count: Int, until: Int, kind: Kind) {
  require 0 <= count <= entries.size
  require every i in 0..entries.size { (entries[i].time <= until) == (i < count) }
  claim logged(entries, kind, until) == all_logged(entries[..count], kind)

  if entries.size > 0 {
    logged_is_prefix(entries[..entries.size - 1], min(count, entries.size - 1), until, kind)
  }
}

pub proof fn logged_grows(entries: [Entry], kind: Kind, from: Int, to: Int) {
  require from <= to
  claim 0 <= logged(entries, kind, from) <= logged(entries, kind, to)
}

// All of the totals stand still while there are no rows.
pub proof fn nothing_changes(entries: [Entry], from: Int, to: Int) {
  require from <= to and every entry in entries { not (from < entry.time <= to) }
  claim every kind: Kind { logged(entries, kind, to) == logged(entries, kind, from) }
  claim owed(entries, to) == owed(entries, from)
  decreases to - from

  if from < to { nothing_changes(entries, from, to - 1) }
}

// How many steps there have been by the end of this minute.
pub fn Ledger.steps_by(self, minute: Minute) -> Size {
  claim result <= @steps.size
  claim every i in 0..@steps.size { (@steps[i].time <= minute) == (i < result) }

  @steps.partition_point(step => step.time <= minute)
}

pub fn Ledger.totals_after(self, step_count: Size) -> Totals {
  if step_count == 0 { Totals {} } else { @steps[step_count - 1].totals }
}

pub fn Ledger.at(self, minute: Minute) -> Totals {
  claim agrees(result, @entries, minute)

  // Blocks made always equal blocks collected, discarded and in stock.
  claim logged(@entries, :made, minute)
    == logged(@entries, :collected, minute) + logged(@entries, :discarded, minute) + result.stock()
  claim result.owed() == owed(@entries, minute)

  proof if @steps_by(minute) > 0 {
    nothing_changes(@entries, @steps[@steps_by(minute) - 1].time, minute)
  }

  @totals_after(@steps_by(minute))
}
