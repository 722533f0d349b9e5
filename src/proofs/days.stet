// Lemmas for the claims on the days.
part of days

proof fn first_days_add_up(figure: Figure, season: Season, days: Int) {
  require days >= 0
  claim range_list(0, days).sum(index => figure.in_day(season, index))
    == figure.before(season, midnight(season, days)) - figure.before(season, midnight(season, 0))
  decreases days

  if days > 0 { first_days_add_up(figure, season, days - 1) }
}

proof fn nobody_waits_early(season: Season, minute: Int) {
  claim if every entry in season.history.books.entries { minute <= entry.time } {
    all_short(season, minute) == 0 and all_ice_there(season, minute) == 0
  }

  queue.orders_have_rows(season.history.queue, season.history.books)
}

proof fn nothing_before_the_logs(figure: Figure, season: Season, minute: Int) {
  require season.history.books.entries.first() is some(first) and minute <= first.time
  claim figure.before(season, minute) == 0

  nobody_waits_early(season, minute)
}

proof fn nothing_after_the_logs(figure: Figure, season: Season, minute: Int) {
  require season.history.books.entries.last() is some(last) and last.time < minute

  spec end = season.history.books.entries[season.history.books.entries.size - 1].time + 1
  claim figure.before(season, minute) == figure.before(season, end)

  prove every cut in season.history.books.cuts { cut.time < end }
}

spec fn all_lost(season: Season, cuts: [Cut]) -> Int {
  cuts.sum(cut => if losses.is_lost(season.history, cut) { cut.blocks } else { 0 })
}

proof fn lost_is_prefix(season: Season, cuts: [Cut], count: Int, before: Int) {
  require 0 <= count <= cuts.size and every i, cut in cuts { (cut.time < before) == (i < count) }
  claim lost_in(season, cuts, before) == all_lost(season, cuts[..count])

  if cuts.size > 0 {
    lost_is_prefix(season, cuts[..cuts.size - 1], min(count, cuts.size - 1), before)
  }
}

spec fn is_wait_between(wait: Wait, season: Season, from: Int, to: Int) -> Bool {
  wait.short == Figure.ice_short.before(season, to) - Figure.ice_short.before(season, from)
    and wait.ice_there
      == Figure.ice_there.before(season, to) - Figure.ice_there.before(season, from)
}

// Between two steps, the same crews wait in every minute.
proof fn steady_waits(season: Season, index: Int, from: Int, to: Int) {
  require 0 <= index < season.history.books.steps.size - 1
  require season.history.books.steps[index].time
    <= from
    <= to
    <= season.history.books.steps[index + 1].time
  claim all_short(season, to)
    == all_short(season, from) + season.history.standings[index].short * (to - from)
  claim all_ice_there(season, to)
    == all_ice_there(season, from) + season.history.standings[index].ice_there * (to - from)
  decreases to - from

  if from < to {
    spec time = season.history.books.steps[index].time
    steady_waits(season, index, from, to - 1)
    blame.counts_stand_still(season.history.books, season.history.queue, time, to - 1)
    blame.one_more_minute(season.history.books, season.history.queue.orders, to)
    prove season.history.standings[index].is_at(season.history.books, season.history.queue, time)
  }
}
