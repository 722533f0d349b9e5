import ./helpers { heading, problem_in, season_of }
import ./screens { Screen }

test "each row becomes an entry that knows its line" {
  text = "{heading}1970-01-01 00:05,made,40,\n\n1970-01-01 01:00,requested,12,\"Nyame, Yɛ\"\n"
  expect parse("log.csv", text) == [
    Entry { time: 5, kind: :made, blocks: 40, file: "log.csv", line: 2 },
    Entry { time: 60, kind: :requested, blocks: 12, crew: "Nyame, Yɛ", file: "log.csv", line: 4 },
  ]
}

test "a spreadsheet's habits are accepted" {
  text = "\u{feff}Blocks; Event ;Note;Time\r\n;;;\r\n 3 ;Discarded;cracked;1970-01-01 1:00:00\r\n"
  expect parse("", text) == [Entry { time: 60, kind: :discarded, blocks: 3, line: 3 }]
}

test "a cancellation may be spelled either way" {
  expect parse("", "{heading}1970-01-01 00:05,{each("canceled", "cancelled", "CANCELLED")},2,Ama")
    == [Entry { time: 5, kind: :canceled, blocks: 2, crew: "Ama", line: 2 }]
}

test "a bad row is refused, with its line and its cell" {
  expect problem_in("{heading}2026-08-04 05:30,made,1,\nnoon,made,1,\n")
    == `3: time should be a time such as 2026-08-04 05:30, and not "noon"`
  expect problem_in("{heading}2026-08-04 05:30,sold,1,\n")
    == `2: event should be made, requested, collected, discarded or canceled, and not "sold"`
  expect problem_in("{heading}2026-08-04 05:30,made\n").starts_with("2: ")

  blocks = each("", "-1", "2.5", "4294967296")
  expect problem_in("{heading}2026-08-04 05:30,made,{blocks},\n")
    == "2: blocks should be a whole number from 0 to 4,294,967,295, and not \"{blocks}\""
}

test "a log needs its heading" {
  expect problem_in("") == `1: the heading has no "time" column`
  expect problem_in("time,event\n") == `1: the heading has no "blocks" column`
}

test "every row that's written is read back" (rows: List<(u16, Kind, u32)>) {
  var text = "{heading}"
  for (minute, kind, blocks) in rows {
    text.add("{clock.date_of(minute)} {clock.time_text(minute)},{kind.name},{blocks},\n")
  }

  expect parse("", text).map(entry => (entry.time, entry.kind, entry.blocks))
    == rows.map(((minute, kind, blocks)) => (Int(minute), kind, blocks))
}

test "both forms of date may be in one log" {
  text = """
    time,event,blocks,crew
    04/08/2026 02:00,made,20,
    4/8/2026 3:00,made,20,
    2026-08-04 04:00,made,20,
    """
  screen = Screen(season_of(text))
  expect screen.text().contains("Tue 4 Aug 04:00 Stock 60")
  expect screen.after("g.").contains("Tue 4 Aug 03:00 Stock 40")
}

test "a log is the same whichever way each date is written" (rows: List<(u16, Kind, u32, Bool)>) {
  var dashed = "{heading}", mixed = "{heading}"
  for (days, kind, blocks, has_slashes) in rows {
    date = clock.date_of(days * clock.day)
    written = if has_slashes { "{date.day}/{date.month}/{date.year}" } else { "{date}" }
    dashed.add("{date} 05:30,{kind.name},{blocks},\n")
    mixed.add("{written} 05:30,{kind.name},{blocks},\n")
  }

  expect parse("", mixed) == parse("", dashed)
}

test "no text makes the reader panic" (text: Text) { _ = problem_in("{heading}{text}") }

test "a note of several lines doesn't change the separator" {
  text = "time,event,blocks,note\n1970-01-01 00:05,made,4,\"pump; off\nfan; on\nbelt; worn\"\n"
  expect parse("", text) == [Entry { time: 5, kind: :made, blocks: 4, line: 2 }]
}

test "a fault in the heading is reported at the heading's line" {
  expect problem_in("\n\ntime;event\n") == `3: the heading has no "blocks" column`
}

test "a no-break space is trimmed like any other" {
  text = "time,event,blocks,crew\u{a0}\n1970-01-01 00:05,collected,4,Ama\u{a0}\n"
  expect parse("", text).map(entry => entry.crew) == ["Ama"]
  expect parse("", "{heading}1970-01-01 00:05,collected\u{a0},4,\u{a0}\n")
    == [Entry { time: 5, kind: :collected, blocks: 4, line: 2 }]
}
