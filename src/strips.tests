import ./clock { day, hour }
import ./helpers { collected, discarded, made, requested }
import ./log { Entry }

// Draws ten days, with a column for each.
fn ten_days(entries: [Entry]) -> List<Text> {
  var frame = Frame.new((margin + 10, 3))
  draw(edit frame, Ledger.new(copy entries), Window.new(0, 10 * day - 1))
  frame.text().lines().map(line => "{line}")
}

test "each column has its lowest stock, and one minute's trouble shows" {
  entries = [
    made(0, 16),
    requested(day + hour, 4),
    collected(day + 2 * hour, 4),
    discarded(3 * day, 11),
    requested(5 * day + 7, 2),
    made(5 * day + 8, 9),
    collected(5 * day + 9, 2),
    discarded(8 * day + 1, 9),
    made(8 * day + 2, 9),
  ]

  expect ten_days(entries) == ["     16 █▄▄", "  stock ███▁▁▁██!█", "  waits  ·   ▲"]
}

test "an empty store has no bars and no scale" {
  expect ten_days([requested(9 * day, 1)]) == ["", "  stock", "  waits          ▲"]
}
