// Builds logs and seasons for the other tests.
import ./clock { Minute, day, hour }
import ./flags { Flag, Problem }
import ./history { History }
import ./ledger { Ledger }
import ./log { Entry, Kind }
import ./model
import ./season { Season }

pub fn made(time: Minute, blocks: u32) -> Entry { Entry { time, kind: :made, blocks } }

pub fn requested(time: Minute, blocks: u32, crew: Str = "") -> Entry {
  Entry { time, kind: :requested, blocks, crew }
}

pub fn collected(time: Minute, blocks: u32, crew: Str = "") -> Entry {
  Entry { time, kind: :collected, blocks, crew }
}

pub fn discarded(time: Minute, blocks: u32) -> Entry { Entry { time, kind: :discarded, blocks } }

pub fn canceled(time: Minute, blocks: u32, crew: Str = "") -> Entry {
  Entry { time, kind: :canceled, blocks, crew }
}

// Generated rows have few times and small amounts, so that ties and near misses are common. They
// come in any order.
pub const last_minute = 24
pub type RowTime = Int where 0 <= it <= last_minute
pub type RowBlocks = u32 where it <= 9
pub data Row { time: RowTime, kind: Kind, blocks: RowBlocks }

pub fn entries_of(rows: [Row]) -> List<Entry> {
  List.filled_by(rows.size, index => Entry {
    time: rows[index].time,
    kind: rows[index].kind,
    blocks: rows[index].blocks,
    line: index + 2,
  })
}

pub fn ledger_of(rows: [Row]) -> Ledger { Ledger.new(entries_of(rows)) }

// Each flag's row and problem.
pub fn flags_of(entries: [Entry]) -> List<(Entry, Problem)> {
  history = History.new(copy entries)
  with_rows(flags.find(history), history.books)
}

pub fn with_rows(found: [Flag], books: Ledger) -> List<(Entry, Problem)> {
  expect found.all(flag => flag.time == flag.entry(books).time)
  found.map(flag => (copy flag.entry(books), flag.problem))
}

// What `flags_of` should give, going by the slow model.
pub fn flags_of_model(entries: [Entry], checked_until: Minute? = none) -> List<(Entry, Problem)> {
  house = model.House { ..model.run(entries), checked_until }
  var expected =
    house.overdrafts.map(each => (each.row, Problem.negative_stock(each.lowest, each.until)))

  for (entry, remark) in house.remarks() {
    problem: Problem = match remark {
      :unrequested(blocks) => :unrequested(blocks)
      :no_order(blocks) => :no_order(blocks)
      :out_of_turn(name) => :out_of_turn(name)
      :eight_hours_with_ice => :long_wait(:ice_there, house.end_of_wait(entry))
      :sixteen_hours => :long_wait(:in_all, house.end_of_wait(entry))
      :repeats(rows) => :repeats(rows)
    }

    expected.push((entry, problem))
  }

  expected
}

// Long logs span five days, and name their crews. Their rows fall within two minutes of a noon or a
// midnight, so that gaps of 36 hours, and a minute more or less, are common.
pub table Name    | text: Str {
  nobody          | ""
  ama             | "Ama"
  ama_in_capitals | "AMA"
  kofi            | "Kofi"
  yaw             | "Yaw"
}

pub type HalfDays = Int where 0 <= it <= 10
pub type MinutesPast = Int where 0 <= it <= 2
pub data LongTime { half_days: HalfDays, past: MinutesPast }
pub data LongRow { time: LongTime, kind: Kind, blocks: RowBlocks, name: Name }
pub type LongLog = List<LongRow> where 1 <= it.size <= 60

// The logs start on 8 August 2026.
pub fn LongTime.minute(self) -> Minute { 20_673 * day + @half_days * 12 * hour + @past }

pub fn long_entries(rows: [LongRow]) -> List<Entry> {
  List.filled_by(rows.size, index => Entry {
    time: rows[index].time.minute(),
    kind: rows[index].kind,
    blocks: rows[index].blocks,
    crew: rows[index].name.text,
    file: "log",
    line: index + 2,
  })
}

// The rows are dealt into three files, and have so few times and amounts that many are alike.
pub fn overlapping_entries(rows: [LongRow]) -> List<Entry> {
  long_entries(rows).map(entry => Entry {
    ..entry,
    time: entry.time % day,
    blocks: entry.blocks % 3,
    file: ["c", "a", "b"][(entry.line - 2) * 3 / rows.size],
  })
}

// The rows fall in twelve minutes around a midnight, and half of the discards become requests. So
// the line is long, and crews often leave it from the middle.
pub fn crowded_entries(rows: [LongRow]) -> List<Entry> {
  long_entries(rows).map(entry => Entry {
    ..entry,
    time: day - 6 + entry.time / (12 * hour) % 12,
    kind: if entry.kind is :discarded and entry.line % 2 == 0 { :requested } else { entry.kind },
  })
}

const example_log: Str = embed "../example.csv"

// Ama is left four blocks short until 07:00, and Kofi waits behind her.
pub const short_morning = example_log.trim_end()

pub const heading = "time,event,blocks,crew\n"

// The line and the problem for which this log is refused.
pub fn problem_in(text: Str) -> Text {
  _ = log.parse("log.csv", text) catch bad { return "{bad.line}: {bad.problem}" }
  "none"
}

// `checked` is a date, as `--checked` takes it.
pub fn season_of(text: Str, checked: Str? = none) -> Season {
  Season.new(log.parse("log.csv", text), checked.map(date => minute_of("{date} 00:00")))
}

pub fn minute_of(time: Str) -> Minute { clock.parse(time) else panic("that's a time") }

// Each row is on Monday 3 August 2026, unless it begins with its day, as in "04 05:00,made,1,".
pub fn august(rows: [Str]) -> Season {
  dated = rows.map(row => if row[2] == ':' { "2026-08-03 {row}" } else { "2026-08-{row}" })
  season_of("time,event,blocks,crew\n{dated.join("\n")}")
}

pub fn monday_at(time: Str) -> Minute { minute_of("2026-08-03 {time}") }

// Monday's crew leaves an empty store, and each later crew is served in ten minutes.
pub const left_an_empty_store = """
  time,event,blocks,crew
  2026-08-03 05:00,requested,10,
  2026-08-04 02:00,made,10,
  2026-08-04 05:00,requested,10,
  2026-08-04 05:10,collected,10,
  2026-08-05 02:00,made,10,
  2026-08-05 05:00,requested,10,
  2026-08-05 05:10,collected,10,
  2026-08-06 02:00,made,10,
  2026-08-06 05:00,requested,10,
  2026-08-06 05:10,collected,10,
  """
