import ./helpers { LongLog, canceled, collected, crowded_entries, long_entries, made, requested }
import ./log { Entry }
import ./model

fn table_of(season: Season) -> List<List<Int>> {
  List.filled_by(count(season), index => Figure.all.map(figure => figure.on_day(season, index)))
}

fn lost_in(entries: [Entry]) -> Int { Figure.lost.in_all(Season.new(copy entries)) }

test "a sale is lost if the crew ahead had the ice, even if that crew cancels in the same minute" {
  line = [made(0, 10), requested(1, 10, "Ama"), requested(2, 7, "Kofi"), canceled(5, 10, "Ama")]
  expect lost_in(line + [canceled(5, 7, "Kofi")]) == 7
  expect lost_in(line + [canceled(6, 7, "Kofi")]) == 0
}

test "ice that's made in the minute of a cancellation counts, and one block too few loses them all" {
  line = [requested(1, 10), canceled(5, 4)]
  expect lost_in(line + [made(5, 10)]) == 0 and lost_in(line + [made(5, 9)]) == 4
}

test "a sale is lost if the crew behind took the ice" {
  line = [made(0, 10), requested(1, 10, "Ama"), requested(2, 10, "Kofi")]
  expect lost_in(line + [collected(3, 10, "Kofi"), canceled(4, 10, "Ama")]) == 10
}

test "a row at midnight is in the day that begins then, even before 1970" {
  expect table_of(Season.new([made(-1, 3), requested(-1, 2), made(0, 4), made(2, 0)]))
    == [[3, 0, 0, 0, 0, 0, 1], [4, 0, 0, 0, 0, 0, 2]]
}

test "each day's figures are the model's, and they add up to the season's and the orders'" (
  rows: LongLog,
  is_crowded: Bool,
  shift: i8,
) {
  // The shift moves rows to either side of midnight.
  entries = (if is_crowded { crowded_entries(rows) } else { long_entries(rows) }).map(
    entry => Entry { ..entry, time: entry.time + shift % 3 }
  )
  (season, house) = (Season.new(entries), model.run(entries))
  figures = table_of(season)
  expect figures == house.days.map(each => each.figures())

  crews = house.crews()
  totals = Figure.all.map(figure => figure.in_all(season))
  expect totals == List.filled_by(totals.size, column => figures.sum(row => row[column]))
  expect totals[..4] == [
    house.counts.made,
    house.counts.collected,
    house.counts.discarded,
    crews.sum(crew => crew.canceled),
  ]
  expect totals[5..] == [crews.sum(crew => crew.short), crews.sum(crew => crew.ice_there)]
}
