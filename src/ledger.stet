// The running totals, which are the heights of the cumulative curves at any minute.
part proofs/ledger

import ./cancellations { Cut, blocks_canceled, to_be_canceled }
import ./clock { Minute }
import ./log { Entry, Kind }

// The blocks that have been counted by the end of a minute.
pub data Totals {
  made: Int = 0,
  requested: Int = 0,
  collected: Int = 0,
  discarded: Int = 0,
  // This leaves out any excess that a crew had no order for.
  canceled: Int = 0,
  // Blocks that were collected when no request was open for them.
  unrequested: Int = 0,
}

pub fn Totals.taken(self) -> Int { @collected + @discarded }

// This is negative if the logs have more ice leaving than was made.
pub fn Totals.stock(self) -> Int { @made - @taken() }

// Blocks collected with no request count as wanted on the spot, or they would fill a later order.
pub fn Totals.wanted(self) -> Int { @requested + @unrequested }

pub fn Totals.settled(self) -> Int { @collected + @canceled }

// The blocks that waiting crews have yet to collect or cancel.
pub fn Totals.owed(self) -> Int { @wanted() - @settled() }

// The totals from this minute until the next step. All of a minute's rows make one step, since a
// log can't be trusted to have them in order.
pub data Step { time: Minute, totals: Totals }

// The blocks in all the rows of one kind, up to and including a minute.
pub spec fn logged(entries: [Entry], kind: Kind, until: Int) -> Int {
  entries.sum(entry => if entry.kind == kind and entry.time <= until { entry.blocks } else { 0 })
}

pub spec fn in_stock(entries: [Entry], minute: Int) -> Int {
  logged(entries, :made, minute)
    - logged(entries, :collected, minute)
    - logged(entries, :discarded, minute)
}

// The blocks that have been requested by the end of a minute, and are never canceled. Only these
// can be credited with a collection.
pub spec fn kept(entries: [Entry], cuts: [Cut], until: Int) -> Int {
  logged(entries, :requested, until)
    - cuts.sum(cut => if cut.asked <= until { cut.blocks } else { 0 })
}

// Those of them that crews haven't yet had. Each minute adds its requests and takes off its
// collections, and a collection can't pay off a request that's to come.
pub spec fn to_be_collected(entries: [Entry], cuts: [Cut], minute: Int) -> Int {
  claim result >= 0
  decreases if entries.is_empty() { 0 } else { max(minute + 1 - entries[0].time, 0) }

  if entries.is_empty() or minute < entries[0].time { return 0 }
  asked = kept(entries, cuts, minute) - kept(entries, cuts, minute - 1)
  given = logged(entries, :collected, minute) - logged(entries, :collected, minute - 1)
  max(to_be_collected(entries, cuts, minute - 1) + asked - given, 0)
}

// Until they're canceled, blocks are owed like any others.
pub spec fn owed(entries: [Entry], cuts: [Cut], minute: Int) -> Int {
  claim result >= 0

  to_be_collected(entries, cuts, minute) + to_be_canceled(cuts, minute)
}

// The blocks that have been collected and didn't pay off any request.
pub spec fn unrequested(entries: [Entry], cuts: [Cut], minute: Int) -> Int {
  logged(entries, :collected, minute)
    - (kept(entries, cuts, minute) - to_be_collected(entries, cuts, minute))
}

pub spec fn agrees(totals: Totals, entries: [Entry], cuts: [Cut], until: Int) -> Bool {
  totals.made == logged(entries, :made, until)
    and totals.requested == logged(entries, :requested, until)
    and totals.collected == logged(entries, :collected, until)
    and totals.discarded == logged(entries, :discarded, until)
    and totals.canceled == blocks_canceled(cuts, until)
    and totals.unrequested == unrequested(entries, cuts, until)
}

pub spec fn is_in_time_order(entries: [Entry]) -> Bool {
  every j in 0..entries.size {
    every i in 0..j { entries[i].time <= entries[j].time }
  }
}

pub spec fn is_rising(steps: [Step]) -> Bool {
  every j in 0..steps.size {
    every i in 0..j { steps[i].time < steps[j].time }
  }
}

pub type Ledger {
  pub readonly entries: List<Entry>,
  pub readonly cuts: List<Cut>,
  // For each entry, the blocks that it cancels, or that are canceled of it.
  pub readonly cut_by_row: List<u32>,
  pub readonly steps: List<Step>,
}
  claim cancellations.are_from(@cuts, @entries)
    and cancellations.are_sums(@cut_by_row, @cuts, @entries)
  claim is_in_time_order(@entries) and is_rising(@steps)
  claim every step in @steps { agrees(step.totals, @entries, @cuts, step.time) }
  claim every entry in @entries {
    any step in @steps { step.time == entry.time }
  }
  claim @steps.first()?.time == @entries.first()?.time
    and @steps.last()?.time == @entries.last()?.time

// Rows of the same minute stay in the order they're given.
pub fn Ledger.new(take entries: List<Entry>) -> Ledger {
  // No row is lost or counted twice.
  claim is_permutation(result.entries, old entries)
  claim keeps_ties(result.entries, old entries, (a, b) => a.time < b.time)
  claim cancellations.are_within_crews(result.cuts, result.entries)

  entries.sort_by_int(entry => entry.time)
  cuts = cancellations.find(entries)
  cut_by_row = cancellations.blocks_by_row(cuts, entries)
  steps = running_totals(entries, cuts, cut_by_row)
  Ledger { entries, cuts, cut_by_row, steps }
}

fn running_totals(entries: [Entry], cuts: [Cut], cut_by_row: [u32]) -> List<Step> {
  proved require cancellations.are_from(cuts, entries)
    and cancellations.are_sums(cut_by_row, cuts, entries)
  proved require is_in_time_order(entries)
  claim is_rising(result)
  claim every step in result { agrees(step.totals, entries, cuts, step.time) }
  claim every entry in entries {
    any step in result { step.time == entry.time }
  }

  claim result.first()?.time == entries.first()?.time
    and result.last()?.time == entries.last()?.time

  var steps = List<Step>(), totals = Totals {}, never_canceled = 0
  for index, entry in entries {
    invariant index == entries.size or every step in steps { step.time < entries[index].time }
    invariant every i in 0..index {
      (index < entries.size and entries[i].time == entries[index].time)
        or any step in steps { step.time == entries[i].time }
    }

    invariant every step in steps {
      index > 0 and entries[0].time <= step.time <= entries[index - 1].time
    }

    invariant totals.made == all_logged(entries[..index], :made)
    invariant totals.requested == all_logged(entries[..index], :requested)
    invariant totals.collected == all_logged(entries[..index], :collected)
    invariant totals.discarded == all_logged(entries[..index], :discarded)
    invariant totals.canceled == cut_by_rows_before(cuts, index)
    invariant never_canceled == totals.requested - cut_from_rows_before(cuts, index)
    invariant index == entries.size
      or totals.unrequested == unrequested(entries, cuts, entries[index].time - 1)

    proof one_more_row(entries, cuts, index)
    match entry.kind {
      :made => totals.made += entry.blocks
      :requested => {
        totals.requested += entry.blocks
        never_canceled += entry.blocks - cut_by_row[index]
      }
      :collected => totals.collected += entry.blocks
      :discarded => totals.discarded += entry.blocks
      :canceled => totals.canceled += cut_by_row[index]
    }

    if index + 1 == entries.size or entries[index + 1].time > entry.time {
      totals.unrequested = max(totals.unrequested, totals.collected - never_canceled)
      proof logged_is_prefix(entries, index + 1, entry.time, :made)
      proof logged_is_prefix(entries, index + 1, entry.time, :requested)
      proof logged_is_prefix(entries, index + 1, entry.time, :collected)
      proof logged_is_prefix(entries, index + 1, entry.time, :discarded)
      proof cuts_are_prefix(entries, cuts, index + 1, entry.time)
      proof if index + 1 < entries.size {
        nothing_changes(entries, cuts, entry.time, entries[index + 1].time - 1)
      }

      steps.push(Step { time: entry.time, totals })
    }
  }

  steps
}

// How many steps there have been by the end of this minute.
pub fn Ledger.steps_by(self, minute: Minute) -> Size {
  claim result <= @steps.size
  claim every i in 0..@steps.size { (@steps[i].time <= minute) == (i < result) }

  @steps.partition_point(step => step.time <= minute)
}

pub fn Ledger.totals_after(self, step_count: Size) -> Totals {
  if step_count == 0 { Totals {} } else { @steps[step_count - 1].totals }
}

pub fn Ledger.at(self, minute: Minute) -> Totals {
  claim agrees(result, @entries, @cuts, minute)

  // Blocks made always equal blocks collected, discarded and in stock.
  claim logged(@entries, :made, minute)
    == logged(@entries, :collected, minute) + logged(@entries, :discarded, minute) + result.stock()

  // A cancellation never changes the stock.
  claim result.stock() == in_stock(@entries.filter(entry => entry.kind is not :canceled), minute)
  claim result.owed() == owed(@entries, @cuts, minute)

  proof if @steps_by(minute) > 0 {
    nothing_changes(@entries, @cuts, @steps[@steps_by(minute) - 1].time, minute)
  }

  @totals_after(@steps_by(minute))
}

spec fn gone(entries: [Entry], minute: Int) -> Int {
  logged(entries, :collected, minute) + logged(entries, :discarded, minute)
}

// When the oldest block in stock was made, or none if there's no ice. Discards use up the oldest
// blocks too.
pub fn Ledger.oldest_ice(self, minute: Minute) -> Minute? {
  claim (result is none) == (logged(@entries, :made, minute) <= gone(@entries, minute))

  // The blocks from before then have all gone, and the ones from that minute haven't.
  claim if result is some(made_at) {
    made_at <= minute
      and logged(@entries, :made, made_at - 1) <= gone(@entries, minute)
      and logged(@entries, :made, made_at) > gone(@entries, minute)
  }

  totals = @at(minute)
  if totals.stock() <= 0 { return none }
  so_far = @steps[..@steps_by(minute)]
  oldest = so_far.partition_point(step => step.totals.made <= totals.taken())

  // Nothing was made between that step and the one before it.
  prove logged(@entries, :made, so_far[oldest].time - 1) <= gone(@entries, minute) by {
    made_before_step(self, oldest)
  }

  so_far[oldest].time
}
