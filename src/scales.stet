// Turns minutes and blocks into places on the chart, and chooses the labels for its axes. A cell
// of the terminal holds a grid of braille dots.
import ./clock { Minute, day, hour, week }

pub const dots_across = 2
pub const dots_down = 4

// A label, and the column or row that it belongs to.
pub data Tick { place: Int, text: Text }

pub data TimeScale { start: Minute, span: Int, columns: Int } where span > 0 and columns > 0

pub fn TimeScale.dots(self) -> Int { @columns * dots_across }

pub fn TimeScale.column_of(self, minute: Minute) -> Int {
  // A minute has a column on the screen exactly when it's in the window, as the cursor always is.
  claim (0 <= result < @columns) == (@start <= minute < @start + @span)

  ((minute - @start) * @columns).floor_div(@span)
}

// The first and last minutes that this column of dots touches.
pub fn TimeScale.minutes_at(self, dot: Int) -> (Minute, Minute) {
  (@start + dot * @span / @dots(), @start + ((dot + 1) * @span - 1) / @dots())
}

pub fn TimeScale.minutes_in(self, column: Int) -> (Minute, Minute) {
  (@minutes_at(column * dots_across).0, @minutes_at((column + 1) * dots_across - 1).1)
}

const tick_intervals = [
  5,
  10,
  15,
  30,
  hour,
  2 * hour,
  3 * hour,
  6 * hour,
  12 * hour,
  day,
  2 * day,
  week,
]

const columns_per_tick = 9
const first_monday = 4 * day

pub fn TimeScale.ticks(self) -> List<Tick> {
  least = (@span * columns_per_tick).ceil_div(@columns)
  interval = tick_intervals.first_where(each => each >= least) else least.round_up(week)

  var ticks = List<Tick>(), minute = @start + (first_monday - @start).floor_mod(interval)
  while minute < @start + @span {
    ticks.push(Tick { place: @column_of(minute), text: tick_text(minute, interval) })
    minute += interval
  }

  ticks
}

fn tick_text(minute: Minute, interval: Int) -> Text {
  if interval > 8 * week { return "{clock.date_of(minute).year_month()}" }
  if minute == clock.start_of_day(minute) {
    clock.date_text(minute)
  } else {
    clock.time_text(minute)
  }
}

pub data BlockScale { low: Int, high: Int, rows: Int } where low < high and rows > 0

// Dots and rows count down from the top.
pub fn BlockScale.dot_of(self, blocks: Int) -> Int {
  (@high - blocks).mul_div(@rows * dots_down - 1, @high - @low, :half_up)
    else panic("the blocks are within the scale")
}

pub fn BlockScale.row_of(self, blocks: Int) -> Int { @dot_of(blocks) / dots_down }

const rows_per_tick = 2

pub fn BlockScale.ticks(self) -> List<Tick> {
  interval = round_number_from(((@high - @low) * rows_per_tick).ceil_div(@rows))
  var ticks = List<Tick>(), blocks = @low.ceil_div(interval) * interval
  while blocks <= @high {
    ticks.push(Tick { place: @row_of(blocks), text: short_count(blocks) })
    blocks += interval
  }

  ticks
}

// The first of 1, 2, 5, 10, 20, 50 and so on that's at least this large.
fn round_number_from(least: Int) -> Int {
  var power = 1
  loop {
    for digit in [1, 2, 5] {
      if digit * power >= least { return digit * power }
    }

    power *= 10
  }
}

// A count in the seven columns beside the chart. The readout always has it in full.
pub fn short_count(blocks: Int) -> Text {
  if blocks < 1_000_000 { return blocks.with_commas() }
  digits = "{blocks}"
  "{digits[..1]}.{digits[1..3]}e{digits.size - 1}"
}

test "the time axis has round times, with the date at midnight" {
  expect TimeScale { start: 22 * hour + 10, span: 6 * hour, columns: 36 }.ticks() == [
    Tick { place: 11, text: "2 Jan" },
    Tick { place: 23, text: "02:00" },
    Tick { place: 35, text: "04:00" },
  ]

  // These are Mondays.
  expect TimeScale { start: 0, span: 30 * day, columns: 30 }.ticks().map(tick => tick.text)
    == ["5 Jan", "19 Jan"]
}

test "the block axis has round counts" {
  expect BlockScale { low: 990, high: 1_100, rows: 6 }.ticks() == [
    Tick { place: 5, text: "1,000" },
    Tick { place: 2, text: "1,050" },
    Tick { place: 0, text: "1,100" },
  ]
  expect short_count(12_345_678_901) == "1.23e10"
}

test "every minute is drawn in the column that the cursor has for it" (
  span: u16,
  columns: u8,
  at: u16,
) {
  scale = TimeScale { start: -99, span: Int(span) + 1, columns: Int(columns) + 1 }
  minute = scale.start + at % scale.span
  column = scale.column_of(minute)
  expect 0 <= column < scale.columns
  expect scale.minutes_in(column).0 <= minute <= scale.minutes_in(column).1
}
