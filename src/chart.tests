import ./helpers {
  LongLog, LongTime, Row, entries_of, long_entries, made, season_of, short_morning,
}
import ./model

fn drawn(season: Season, shown: Window, pair: Pair, size: (Int, Int)) -> Text {
  var frame = Frame.new(size)
  draw(edit frame, season, shown, pair)
  frame.text()
}

// The short morning from 04:00 to 08:00, with the cursor at this time.
fn morning_at(time: Str, pair: Pair) -> Text {
  season = season_of(short_morning)
  end = clock.parse("2026-08-04 07:30") else panic("that's a time")
  var shown = Window.new(end - 210, end)
  shown.jump_to(clock.parse("2026-08-04 {time}") else panic("that's a time"))
  drawn(season, shown, pair, (56, 11))
}

test "the ice's rulers run up to the blocks made, and back to the oldest batch left" {
  expect morning_at("07:10", :ice).lines() == [
    "     50┤                                    ⡏⠉┃⠉⠉⠉⠁",
    "       │                                    ⡇░┃░░░░",
    "     40┤                                    ⡇░┃░░░░",
    "       │                                    ⡇░┃░░░░",
    "     30┤                        ▒▒▒▒▒▒▒▒▒▒▒▒⡇░┃░░░⡇",
    "     20┤⣀⣀⣀⣀⣀⣀⣀⣀⣀⣀⣀⣀⣀⣀⣀⣀⣀⣀⣀⣀⣀⣀⣀⣀⣀⣀⣀⣀⣀⣀⣀⣀⣀⣀⣀⣀━━●⡏⠉⠉⠁",
    "       │░░░░░░░░░░░░░░⡇                   10m ┊",
    "     10┤░░░░░░⡤⠤⠤⠏⠉⠉⠉⠉⠁                       ┊",
    "       │░░░░░░⡇                               ┊",
    "      0┤⣀⣀⣀⣀⣀⣀⡇                               ┊",
    "       └┴04:00──────┴05:00──────┴06:00──────┴07:00──────",
  ]
}

test "the boats' rulers run up to the blocks requested, and back to the first crew in line" {
  expect morning_at("06:30", :boats).lines() == [
    "       │                        ⡏⠉⠉⠉⠉⠉┃⠉⠉⠉⠉⠉⠉⠉⠉⠉⠉⠉⡇",
    "       │            ⣀⣀⣀⣀⣀⣀⣀⣀⣀⣀⣀⣀⡇▒▒▒▒▒┃ 9 owed ⣀⣀⣀⡇",
    "     20┤            ⡇▒▒▒▒▒▒▒▒▒▒▒▒▒▒▒▒▒┃▒▒▒▒▒░░░⡇",
    "       │            ━━━━━━ 1h 30m ━━━━●⠒⠒⠒⠒⠒⠒⠒⠒⠃",
    "       │            ⡇░⡇               ┊",
    "       │⡤⠤⠤⠤⠤⠤⡤⠤⠤⠤⠤⠤⠧⠤⠇               ┊",
    "     10┤⡇░░░░░⡇                       ┊",
    "       │⡇░░░░░⡇                       ┊",
    "       │⡇░░░░░⡇                       ┊",
    "      0┤⣇⣀⣀⣀⣀⣀⡇                       ┊",
    "       └┴04:00──────┴05:00──────┴06:00──────┴07:00──────",
  ]
}

test "the band is marked where the taken curve is above the made one" {
  season = season_of("{short_morning}\n2026-08-04 08:00,discarded,90,\n2026-08-04 12:00,made,90,")
  shown = Window.new(season.first_minute(), season.last_minute())
  expect drawn(season, shown, :ice, (56, 11)).contains("!!!!")
}

test "any log can be drawn at any size, with the cursor on it" (
  rows: List<Row>,
  pair: Pair,
  columns: u8,
  height: u8,
  cursor: u8,
) {
  season = Season.new(entries_of(rows) + [made(0, 0)])
  var shown = Window.new(0, season.last_minute())
  shown.jump_to(cursor % 25)
  size = (Int(columns % 100), Int(height % 30))
  expect drawn(season, shown, pair, size).contains("●") == (size.0 > margin and size.1 >= 2)
}

test "the rulers measure what the model has" (rows: LongLog, time: LongTime, pair: Pair) {
  entries = long_entries(rows)
  season = Season.new(entries)
  var shown = Window.new(season.first_minute(), season.last_minute())
  shown.jump_to(time.minute())
  house = model.run(entries, shown.cursor)
  (gap, name, since) = match pair {
    :ice => (house.counts.stock, "in stock", house.ice.first())
    :boats => (house.line.sum(crew => crew.needs), "owed", house.line.first()?.asked_at)
  }

  expect pair.upper(season.history.books.at(shown.cursor))
      - pair.lower(season.history.books.at(shown.cursor))
    == gap
  expect pair.waiting_since(season, shown.cursor) == since

  // A label is left out if it would hide a curve. In August, only the time's label has an "m".
  picture = drawn(season, shown, pair, (80, 14))
  if picture.contains(name) { expect gap != 0 and picture.contains(" {gap} {name}") }
  if picture.contains("m") {
    expect since is some(minute) and picture.contains(" {clock.length_text(shown.cursor - minute)}")
  }
}

test "the shading between the curves is the model's" (rows: LongLog, time: LongTime, pair: Pair) {
  entries = long_entries(rows)
  house = model.run(entries, time.minute())
  owed = house.line.sum(crew => crew.needs)
  covered = min(owed, house.ice.size)
  between: List<(Shade, Int)> = match pair {
    :ice => [(:stock, house.ice.size), (:impossible, house.missing)]
    :boats => [(:ice_there, covered)]
  }

  bands = pair.bands(Season.new(entries).history.books.at(time.minute()))
  expect bands.map(band => (band.shade, band.high - band.low))
    == (between + [(:short, owed - covered)]).filter(((_, blocks)) => blocks > 0)
}
