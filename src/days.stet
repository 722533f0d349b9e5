// What each calendar day made and cost. A day's figures are worked out when they're shown, since
// one mistyped year puts millions of days between the first row and the last.
import ./blame { Wait }
import ./clock { Minute, day }
import ./season { Season }

pub table Figure | title: Str  | is_time: Bool {
  made           | "Made"      | false
  collected      | "Collected" | false
  discarded      | "Discarded" | false
  canceled       | "Canceled"  | false
  lost           | "Lost"      | false
  ice_short      | "Ice short" | true
  ice_there      | "Ice there" | true
}

// The days run from the first row's to the last's.
pub fn count(season: Season) -> Size {
  season.last_minute().floor_div(day) - season.first_minute().floor_div(day) + 1
}

// The midnight at which a day begins.
pub fn start(season: Season, index: Size) -> Minute {
  clock.start_of_day(season.first_minute()) + index * day
}

pub fn Figure.on_day(self, season: Season, index: Size) -> Int {
  @between(season, start(season, index), start(season, index + 1))
}

pub fn Figure.in_all(self, season: Season) -> Int {
  @between(season, season.first_minute(), season.last_minute() + 1)
}

// The figure for the minutes from `from` up to `to`.
fn Figure.between(self, season: Season, from: Minute, to: Minute) -> Int {
  (before, after) = (season.books.at(from - 1), season.books.at(to - 1))
  match self {
    :made => after.made - before.made
    :collected => after.collected - before.collected
    :discarded => after.discarded - before.discarded
    :canceled => after.canceled - before.canceled
    :lost => lost_between(season, from, to)
    :ice_short => waits_between(season, from, to).short
    :ice_there => waits_between(season, from, to).ice_there
  }
}

fn lost_between(season: Season, from: Minute, to: Minute) -> Int {
  cuts = season.books.cuts
  var lost = 0
  for index in cuts.partition_point(cut => cut.time < from)..cuts.partition_point(
    cut => cut.time < to
  ) {
    if season.is_lost[index] { lost += cuts[index].blocks }
  }

  lost
}

// All the crews' waiting. Nobody waits before the first row, and no wait is counted past the last.
fn waits_between(season: Season, from: Minute, to: Minute) -> Wait {
  steps = season.books.steps
  var wait = Wait { short: 0, ice_there: 0 }
  for index in max(season.books.steps_by(from) - 1, 0)..min(
    season.books.steps_by(to),
    steps.size - 1,
  ) {
    minutes = min(steps[index + 1].time, to) - max(steps[index].time, from)
    wait.short += season.standings[index].short * minutes
    wait.ice_there += season.standings[index].ice_there * minutes
  }

  wait
}
