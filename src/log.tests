import ./helpers { season_of }
import ./screens { Screen }

const heading = "time,event,blocks,crew\n"

fn problem_in(text: Str) -> Text {
  _ = parse("log.csv", text) catch bad { return "{bad.line}: {bad.problem}" }
  "none"
}

test "each row becomes an entry that knows its line" {
  text = "{heading}1970-01-01 00:05,made,40,\n\n1970-01-01 01:00,requested,12,\"Nyame, Yɛ\"\n"
  expect parse("log.csv", text) == [
    Entry { time: 5, kind: :made, blocks: 40, file: "log.csv", line: 2 },
    Entry { time: 60, kind: :requested, blocks: 12, crew: "Nyame, Yɛ", file: "log.csv", line: 4 },
  ]
}

test "a spreadsheet's habits are accepted" {
  text = "\u{feff}Blocks; Event ;Note;Time\r\n;;;\r\n 3 ;Discarded;cracked;1970-01-01 1:00:00\r\n"
  expect parse("", text) == [Entry { time: 60, kind: :discarded, blocks: 3, line: 3 }]
}

test "a cancellation may be spelled either way" {
  expect parse("", "{heading}1970-01-01 00:05,{each("canceled", "cancelled", "CANCELLED")},2,Ama")
    == [Entry { time: 5, kind: :canceled, blocks: 2, crew: "Ama", line: 2 }]
}

test "a bad row is refused, with its line and its cell" {
  expect problem_in("{heading}2026-08-04 05:30,made,1,\nnoon,made,1,\n")
    == `3: time should be a time such as 2026-08-04 05:30, and not "noon"`
  expect problem_in("{heading}2026-08-04 05:30,sold,1,\n")
    == `2: event should be made, requested, collected, discarded or canceled, and not "sold"`
  expect problem_in("{heading}2026-08-04 05:30,made\n").starts_with("2: ")

  blocks = each("", "-1", "2.5", "4294967296")
  expect problem_in("{heading}2026-08-04 05:30,made,{blocks},\n")
    == "2: blocks should be a whole number from 0 to 4,294,967,295, and not \"{blocks}\""
}

test "a log needs its heading" {
  expect problem_in("") == `1: the heading has no "time" column`
  expect problem_in("time,event\n") == `1: the heading has no "blocks" column`
}

test "every row that's written is read back" (rows: List<(u16, Kind, u32)>) {
  var text = "{heading}"
  for (minute, kind, blocks) in rows {
    text.add("{clock.date_of(minute)} {clock.time_text(minute)},{kind.name},{blocks},\n")
  }

  expect parse("", text).map(entry => (entry.time, entry.kind, entry.blocks))
    == rows.map(((minute, kind, blocks)) => (Int(minute), kind, blocks))
}

test "both forms of date may be in one log" {
  text = """
    time,event,blocks,crew
    04/08/2026 02:00,made,20,
    4/8/2026 3:00,made,20,
    2026-08-04 04:00,made,20,
    """
  screen = Screen(season_of(text))
  expect screen.text().contains("Tue 4 Aug 04:00 Stock 60")
  expect screen.after("g.").contains("Tue 4 Aug 03:00 Stock 40")
}

test "a log is the same whichever way each date is written" (rows: List<(u16, Kind, u32, Bool)>) {
  var dashed = "{heading}", mixed = "{heading}"
  for (days, kind, blocks, has_slashes) in rows {
    date = clock.date_of(days * clock.day)
    written = if has_slashes { "{date.day}/{date.month}/{date.year}" } else { "{date}" }
    dashed.add("{date} 05:30,{kind.name},{blocks},\n")
    mixed.add("{written} 05:30,{kind.name},{blocks},\n")
  }

  expect parse("", mixed) == parse("", dashed)
}

test "no text makes the reader panic" (text: Text) { _ = problem_in("{heading}{text}") }

test "ditto marks don't make rows vanish" {
  text = """
    time,event,blocks,crew
    2026-08-04 04:00,requested,12,Yaw
    2026-08-04 04:30,collected,6,"
    2026-08-04 05:00,made,30,
    2026-08-04 05:10,collected,6,"
    """
  expect problem_in(text.replace("2026-08-04", each("2026-08-04", "04/08/2026")))
    == `3: a quote mark (") joins this row to the ones below it`
}

test "a quote mark in the heading doesn't make rows vanish" {
  (name, row) = each(
    (`"`, `,2026-08-04 05.30,made,1,"`),
    (`"note`, `,2026-08-04 05:30,made,1,"`),
    (`"note`, `Ama",2026-08-04 05:30,made,1,`),
  )

  expect problem_in("crew,time,event,blocks,{name}\n{row}")
    == `1: a quote mark (") joins this row to the ones below it`
}

// What may be in a cell of free text, as it's written in the file.
table Remark | text: Str              | is_sound: Bool {
  nothing    | ""                     | true
  name       | "Ama"                  | true
  quoted     | `"Ama, ""Jr""; Yaw"`   | true
  two_lines  | "\"late,\nmade,slow\"" | true
  one_line   | `", and;"`             | true
  saved_mark | `""""`                 | true
  mark_first | "\"\"\",\n\"\"\""      | true
  ditto      | `"`                    | false
  ditto_gap  | `" `                   | false
  never_shut | `"Ama`                 | false
  never_open | `Ama"`                 | false
}

test "a log is read whole or refused, and it's read if its quotes are sound" (
  last_heading: Remark,
  rows: List<(Remark, Kind, u8, Remark)>,
) {
  separator = each(",", ";", "\t", "|")
  var text = ["crew", "time", "event", "blocks", last_heading.text].join(separator)
  for (crew, kind, blocks, note) in rows {
    text.add("\n")
    text.add([crew.text, "2026-08-04 05:30", kind.name, "{blocks}", note.text].join(separator))
  }

  entries = parse("", text) catch _ {
    expect not last_heading.is_sound
      or rows.any(((crew, _, _, note)) => not crew.is_sound or not note.is_sound)
    return
  }

  expect entries.map(entry => (entry.kind, entry.blocks))
    == rows.map(((_, kind, blocks, _)) => (kind, u32(blocks)))
}

// A row's time, event and blocks, as they may be typed by hand.
table Typing   | text: Str {
  right        | "2026-08-04 05:30,made,1"
  bad_time     | "2026-08-04 05.30,made,1"
  bad_event    | "2026-08-04 05:30,mde,1"
  run_together | "5:30 AM mde 1"
}

type TypedRows = List<(Remark, Typing, Remark)> where it.size <= 4

test "a log is read whole or refused, even if rows are mistyped too" (rows: TypedRows) {
  // A mistyped row below `"Ama` can't be told from the second line of a remark.
  kept = rows.filter(((note, _, crew)) => note is not :never_shut and crew is not :never_shut)
  lines = kept.map(((note, typing, crew)) => "{note.text},{typing.text},{crew.text}")
  first = ",{Typing.right.text},{each("", `"`)}"
  text = "note,time,event,blocks,crew\n{first}\n{lines.join("\n")}"
  entries = parse("", in_each_style(text)) catch _ { return }
  expect entries.size == 1 + kept.size
}

fn in_each_style(text: Str) -> Text {
  text.replace(",", each(",", ";", "\t", "|")).replace("\n", each("\n", "\r\n"))
}

test "a ditto mark that runs on is reported at its row, whatever is below it" (
  above: Remark,
  beside: Remark,
  below: TypedRows,
) {
  (note, crew) =
    (if above.is_sound { above.text } else { "" }, if beside.is_sound { beside.text } else { "" })
  before = "note,time,event,blocks,crew\n{note},{Typing.right.text},\n\n"
  mark = each(`"`, ` "  `, "\"\u{a0}")
  row = each("{mark},{Typing.right.text},Ama", "{crew},{Typing.right.text},{mark}")
  lines = below.map(((left, typing, right)) => "{left.text},{typing.text},{right.text}\n")
  expect problem_in(in_each_style("{before}{row}\n{lines.join("")}the end"))
    == "{before.count("\n") + 1}: a quote mark (\") joins this row to the ones below it"
}

test "a fault above a ditto mark is reported first" {
  ditto = "{Typing.right.text},\"\n"
  expect problem_in("{heading}{Typing.bad_time.text},\n{ditto}{ditto}")
    .starts_with("2: time should")
  expect problem_in("{heading}{Typing.right.text},5\" pipe\n{ditto}{ditto}{ditto}")
    == "2: an unquoted cell contains a quote"
}

test "a ditto mark on the last line joins nothing, and is still refused" {
  expect problem_in("{heading}{Typing.right.text},\"{each("", "\n")}") == "2: a quote isn't closed"
}

test "a remark of several lines is refused if it begins as a ditto mark would" {
  row = "{heading}{Typing.right.text},"
  expect problem_in("{row}\"{each("\n", ",", " ,")}belt\nmended\"")
    == `2: a quote mark (") joins this row to the ones below it`
  expect problem_in("{row}\"{each(" ", ";")}belt\n\"\n{Typing.right.text},") == "none"
}

test "a remark of two lines, and a quote mark as a spreadsheet saves it, lose no row" {
  text = [
    "time,event,blocks,crew,note",
    "2026-08-03 02:00,made,30,,big machine",
    `2026-08-03 03:00,made,30,,"belt slipped,`,
    `mended at dawn"`,
    `2026-08-03 04:00,made,30,,""""`,
  ].join("\n")
  screen = Screen(season_of(text))
  expect screen.text().contains("90 made") and screen.listed("f").is_empty()
}

test "a note of several lines doesn't change the separator" {
  text = "time,event,blocks,note\n1970-01-01 00:05,made,4,\"pump; off\nfan; on\nbelt; worn\"\n"
  expect parse("", text) == [Entry { time: 5, kind: :made, blocks: 4, line: 2 }]
}

test "a fault in the heading is reported at the heading's line" {
  expect problem_in("\n\ntime;event\n") == `3: the heading has no "blocks" column`
}

test "a no-break space is trimmed like any other" {
  text = "time,event,blocks,crew\u{a0}\n1970-01-01 00:05,collected,4,Ama\u{a0}\n"
  expect parse("", text).map(entry => entry.crew) == ["Ama"]
  expect parse("", "{heading}1970-01-01 00:05,collected\u{a0},4,\u{a0}\n")
    == [Entry { time: 5, kind: :collected, blocks: 4, line: 2 }]
}
