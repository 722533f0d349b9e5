import ./demo
import ./helpers { Row, entries_of, made, season_of, short_morning }
import ./log
import ./model
import ./screens { Screen, down, home, left, page_down, page_up, right, up }
import ./words

test "the walk through example.csv goes as README.md says" {
  var screen = Screen(season_of(short_morning))
  expect screen.press("p").contains("Tue 4 Aug 05:00 Stock 6 Oldest ice 7h 00m 1 waiting, up to 0m")
  expect screen.press("b").contains("Tue 4 Aug 04:30 Stock 8 ")
  expect screen.press("o").lines()[1..5] == [
    "Crew Asked Blocks Waited Ice short Ice there",
    "Yaw Tue 4 Aug 04:00 12/12 30m 0m 30m",
    "Ama Tue 4 Aug 05:00 10/10 2h 15m 2h 00m 15m",
    "Kofi Tue 4 Aug 06:00 5/5 1h 30m 1h 00m 30m",
  ]
  expect screen.press("s").lines()[1..3] == [
    "Began Lasted Short by Crews lost Falling since From",
    "Tue 4 Aug 05:00 2h 00m 9 3h 00m Tue 4 Aug 04:30 20",
  ]
  expect screen.press("d").lines()[2..4]
    == ["Mon 3 Aug 20 0 0 0 0 0m 0m", "Tue 4 Aug 30 27 2 0 0 3h 00m 1h 15m"]
}

test "the title follows the zoom" {
  screen = Screen(season_of(short_morning))
  expect screen.text().contains("3 Aug – 4 Aug 2026")
  expect screen.after("5").contains("Tue 4 Aug 2026, 00:00–07:59")
}

test "1, 2 and 3 show the season, a month and a week, and leave the cursor where it is" {
  var screen = Screen(Season.new(demo.entries()))
  for (key, from) in [("2", "31 Aug"), ("3", "23 Sep"), ("1", "1 Jul")] {
    shown = screen.press(key)
    expect shown.starts_with("Ice Made and Taken {from} – 30 Sep 2026")
    expect shown.contains("Wed 30 Sep 18:00 Stock 327 ")
  }
}

test "the page keys scroll, and the arrows or their letters move and zoom" {
  var screen = Screen(Season.new(demo.entries()))
  expect screen.press("{home}4{page_down}").contains("Wed 1 Jul 14:00 Stock 128 ")
  expect screen.press(right).contains("Wed 1 Jul 14:20 Stock")
  expect screen.press(left).contains("Wed 1 Jul 14:00 Stock")
  expect screen.press(page_up).contains("Wed 1 Jul 02:00 Stock")
  expect screen.press(each(up, "k", "=")).lines()[0].contains("Wed 1 Jul 2026, 02:00–13:59")
  expect screen.press(each(down, "j")).lines()[0].contains("1 Jul – 2 Jul 2026")
}

test "a log may run into the new year, and have no orders" {
  text = "time,event,blocks\n2026-12-30 02:00,made,20\n2027-01-02 05:00,discarded,3"
  screen = Screen(season_of(text))
  expect screen.lines()[0] == "Ice Made and Taken 30 Dec 2026 – 2 Jan 2027"
  expect screen.text().contains("Stock 17 Oldest ice 3d 3h 00m")
  expect screen.after("d").starts_with("Days (4)\n")
  expect screen.after("o").ends_with("There are no orders.")
}

test "Tab swaps the ice's curves for the boats'" {
  screen = Screen(season_of(short_morning))
  expect screen.text().contains("made ⠒⠒ taken")
  expect screen.after("\t").contains("requested ⠒⠒ collected")
}

test "c swaps the curves, as Tab does" {
  screen = Screen(Season.new(demo.entries()))
  expect screen.after("c") == screen.after("\t") and screen.after("c") != screen.text()
}

test "below 21 rows the strips give way, and the readout keeps its crews" {
  height = each(20, 21)
  lines = Screen(season_of(short_morning), (80, height)).lines()
  for strip in ["stock", "waits"] {
    expect lines.any(line => line.starts_with(strip)) == (height == 21)
  }

  for crew in ["Yaw", "Ama", "Kofi"] { expect lines.any(line => line.starts_with(crew)) }
}

test "a key that can do nothing says why, until the next key" {
  screen = Screen(season_of(short_morning))
  expect screen.after("n").contains("There's no later shortage.")
  expect screen.after("b").contains("There's no shortage here")
  expect not screen.after("n,").contains("There's no")

  no_ice = "time,event,blocks\n2026-08-04 09:00,requested,5"
  expect Screen(season_of(no_ice))
    .after("b")
    .contains("The stock wasn't falling before this shortage.")

  spoiled = "{no_ice}\n2026-08-04 08:00,made,5\n2026-08-04 09:30,discarded,1"
  expect Screen(season_of(spoiled))
    .after("b")
    .contains("The stock began falling in this very minute.")
}

test "? explains the chart, and Esc goes back to it" {
  screen = Screen(season_of(short_morning))
  expect screen.after("?").contains("back to when the stock began falling")
  expect screen.after("?").contains("a mistake in the logs.")
  expect screen.after("?").contains("d list the days, and what each cost")
  expect screen.text().ends_with("s o f d lists q quit")
  expect screen.after("?\x1b") == screen.text()
}

// This runs the view directly, so a panic in it fails the test.
test "whatever is pressed, the readout is for the cursor's minute" (
  rows: List<Row>,
  choices: List<u8>,
  columns: u8,
  height: u8,
) {
  set_time_limit(120s)
  entries =
    entries_of(rows).map(entry => log.Entry { ..entry, time: entry.time * 500 }) + [made(0, 0)]
  var screen = Screen(Season.new(entries)), session = ui.Session.new((columns % 120, height % 40))
  _ = screen.render(edit session)
  for choice in choices.first_items(25) {
    events = session.active_events()
    if events.is_empty() { break }
    session.send_event(events[choice % events.size])
    _ = screen.render(edit session)
  }

  screen.app.page = :chart
  cursor = screen.app.window.cursor
  stock = rows.filter(row => row.time * 500 <= cursor).sum(row => match row.kind {
    :made => Int(row.blocks)
    :requested | :canceled => 0
    :collected | :discarded => -Int(row.blocks)
  })

  var full_size = ui.Session.new((80, 24))
  shown = screen.render(edit full_size)
  expect shown.contains("{clock.moment_text(cursor)}  Stock {stock.with_commas()} ")
    and shown.contains("●")
  expect shown.words().list().join(" ").contains(words.headline(model.run(entries, cursor), cursor))
}

test "the largest rows, at the ends of the calendar, can be browsed" {
  extremes = """
    time,event,blocks,crew
    0000-01-01 00:00,requested,4294967295,\x1b[31m
    0000-01-01 00:00,discarded,4294967295,
    5000-01-01 00:00,collected,4294967295,Esi
    9999-12-31 23:59,made,4294967295,
    """
  shown = Screen(season_of(extremes))
    .after(each("", "5l]+++", "g5h[4b", "g.-\t", "o\r", "s\r", "f\r", "d\r", "gd\r"))
  expect shown.contains("is impossible") and not shown.contains("\x1b")
}
