import ./clock { day, hour }
import ./helpers { LongLog, LongTime, collected, discarded, long_entries, made, requested }
import ./log { Entry }
import ./model

// Draws ten days, with a column for each.
fn ten_days(entries: [Entry]) -> List<Text> {
  var frame = Frame.new((margin + 10, 3))
  draw(edit frame, Ledger.new(copy entries), Window.new(0, 10 * day - 1))
  frame.text().lines().map(line => "{line}")
}

test "each column has its lowest stock, and one minute's trouble shows" {
  entries = [
    made(0, 16),
    requested(day + hour, 4),
    collected(day + 2 * hour, 4),
    discarded(3 * day, 11),
    requested(5 * day + 7, 2),
    made(5 * day + 8, 9),
    collected(5 * day + 9, 2),
    discarded(8 * day + 1, 9),
    made(8 * day + 2, 9),
  ]

  expect ten_days(entries) == ["     16 █▄▄", "  stock ███▁▁▁██!█", "  waits  ·   ▲"]
}

test "an empty store has no bars and no scale" {
  expect ten_days([requested(9 * day, 1)]) == ["", "  stock", "  waits          ▲"]
}

test "a day's column is marked if the model has trouble in any minute of it" (rows: LongLog) {
  midnight = LongTime { half_days: 0, past: 0 }.minute()
  entries = long_entries(rows).map(entry => Entry { ..entry, time: entry.time - midnight })
  house = model.run(entries, 10 * day)
  [_, stock, waits] =
    ten_days(entries).map(line => line.char_list()) else panic("it has three rows")
  for date in 0..10 {
    (from, to) = (date * day, (date + 1) * day)
    is_negative = house.overdrafts.any(each => each.row.time < to and from < (each.until else to))
    is_short = house.shortages.any(each => each.start < to and from < (each.finish else to))
    is_waiting = (house.served + house.line).any(crew => {
      max(crew.asked_at, from) < min(crew.asked_at + crew.short + crew.ice_there, to)
    })

    expect (stock.get(margin + date) == '!') == is_negative
    expect (waits.get(margin + date) else ' ')
      == if is_short { '▲' } else if is_waiting { '·' } else { ' ' }
  }
}
