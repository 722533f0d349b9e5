// What each calendar day made and cost. A day's figures are worked out when they're shown, since
// one mistyped year puts millions of days between the first row and the last.
part proofs/days

import ./blame { Wait, minutes_ice_there, minutes_short }
import ./cancellations { Cut, blocks_canceled }
import ./clock { Minute, day }
import ./ledger { logged }
import ./losses
import ./queue
import ./season { Season }

pub table Figure | title: Str  | is_time: Bool {
  made           | "Made"      | false
  collected      | "Collected" | false
  discarded      | "Discarded" | false
  canceled       | "Canceled"  | false
  lost           | "Lost"      | false
  ice_short      | "Ice short" | true
  ice_there      | "Ice there" | true
}

// The figure for all the minutes before this one, read from the rows and the orders. As in the list
// of orders, a wait that's still open is counted up to the last row.
pub spec fn Figure.before(self, season: Season, minute: Int) -> Int {
  books = season.history.books
  until = min(minute, books.entries.last()?.time else minute)
  match self {
    :made => logged(books.entries, :made, minute - 1)
    :collected => logged(books.entries, :collected, minute - 1)
    :discarded => logged(books.entries, :discarded, minute - 1)
    :canceled => blocks_canceled(books.cuts, minute - 1)
    :lost => lost_in(season, books.cuts, minute)
    :ice_short => all_short(season, until)
    :ice_there => all_ice_there(season, until)
  }
}

pub spec fn lost_in(season: Season, cuts: [Cut], before: Int) -> Int {
  cuts.sum(cut => if cut.time < before and losses.is_lost(season.history, cut) {
    cut.blocks
  } else {
    0
  })
}

pub spec fn all_short(season: Season, until: Int) -> Int {
  season.history.queue.orders.sum(order => minutes_short(season.history.books, order, until))
}

pub spec fn all_ice_there(season: Season, until: Int) -> Int {
  season.history.queue.orders.sum(order => minutes_ice_there(season.history.books, order, until))
}

// The midnight that comes this many days after the one that begins the first row's day.
pub spec fn midnight(season: Season, days: Int) -> Int {
  ((season.history.books.entries.first()?.time else 0).floor_div(1440) + days) * 1440
}

pub spec fn Figure.in_day(self, season: Season, index: Int) -> Int {
  @before(season, midnight(season, index + 1)) - @before(season, midnight(season, index))
}

// The days run from the first row's to the last's.
pub fn count(season: Season) -> Size {
  claim season.history.books.entries.last() is some(last)
    and midnight(season, result - 1) <= last.time < midnight(season, result)

  season.last_minute().floor_div(day) - season.first_minute().floor_div(day) + 1
}

// The midnight at which a day begins.
pub fn start(season: Season, index: Size) -> Minute {
  claim result == midnight(season, index)

  clock.start_of_day(season.first_minute()) + index * day
}

pub fn Figure.on_day(self, season: Season, index: Size) -> Int {
  claim result == @in_day(season, index)

  @between(season, start(season, index), start(season, index + 1))
}

pub fn Figure.in_all(self, season: Season) -> Int {
  claim season.history.books.entries.last() is some(last)
    and result == @before(season, last.time + 1)

  proof nothing_before_the_logs(self, season, season.first_minute())
  @between(season, season.first_minute(), season.last_minute() + 1)
}

// The figure for the minutes from `from` up to `to`.
fn Figure.between(self, season: Season, from: Minute, to: Minute) -> Int {
  require from <= to
  claim result == @before(season, to) - @before(season, from)

  (before, after) = (season.history.books.at(from - 1), season.history.books.at(to - 1))
  match self {
    :made => after.made - before.made
    :collected => after.collected - before.collected
    :discarded => after.discarded - before.discarded
    :canceled => after.canceled - before.canceled
    :lost => lost_between(season, from, to)
    :ice_short => waits_between(season, from, to).short
    :ice_there => waits_between(season, from, to).ice_there
  }
}

fn lost_between(season: Season, from: Minute, to: Minute) -> Int {
  proved require from <= to
  claim result
    == lost_in(season, season.history.books.cuts, to)
      - lost_in(season, season.history.books.cuts, from)

  cuts = season.history.books.cuts
  first = cuts.partition_point(cut => cut.time < from)
  end = cuts.partition_point(cut => cut.time < to)
  proof lost_is_prefix(season, cuts, first, from)
  proof lost_is_prefix(season, cuts, end, to)
  var lost = 0
  for index in first..end {
    invariant lost == all_lost(season, cuts[..index]) - all_lost(season, cuts[..first])

    if season.is_lost[index] { lost += cuts[index].blocks }
  }

  lost
}

// All the crews' waiting. Nobody waits before the first row, and no wait is counted past the last.
fn waits_between(season: Season, from: Minute, to: Minute) -> Wait {
  proved require from <= to
  claim result.short == Figure.ice_short.before(season, to) - Figure.ice_short.before(season, from)
  claim result.ice_there
    == Figure.ice_there.before(season, to) - Figure.ice_there.before(season, from)

  steps = season.history.books.steps
  first = max(season.history.books.steps_by(from) - 1, 0)
  end = min(season.history.books.steps_by(to), steps.size - 1)
  proof nobody_waits_early(season, from)
  proof nobody_waits_early(season, to)
  proof if steps.first() is some(step) { nobody_waits_early(season, step.time) }
  var wait = Wait { short: 0, ice_there: 0 }
  for index in first..end {
    invariant steps.is_empty()
      or is_wait_between(wait, season, from, min(max(steps[index].time, from), to))

    (since, until) = (max(steps[index].time, from), min(steps[index + 1].time, to))
    proof steady_waits(season, index, since, until)
    wait.short += season.history.standings[index].short * (until - since)
    wait.ice_there += season.history.standings[index].ice_there * (until - since)
  }

  wait
}

// The days add up exactly to the season's totals and to the orders' waits. `days` is what `count`
// gives, and the total is what `in_all` gives.
pub proof fn days_add_up(figure: Figure, season: Season, days: Size, last: Minute) {
  require season.history.books.entries.last()?.time == last and last < midnight(season, days)
  claim range_list(0, days).sum(index => figure.in_day(season, index))
    == figure.before(season, last + 1)

  first_days_add_up(figure, season, days)
  nothing_before_the_logs(figure, season, midnight(season, 0))
  nothing_after_the_logs(figure, season, midnight(season, days))
}

// A day never loses more blocks than were canceled in it.
pub proof fn lost_is_part_of_canceled(season: Season, index: Int) {
  claim 0 <= Figure.lost.in_day(season, index) <= Figure.canceled.in_day(season, index)
}
