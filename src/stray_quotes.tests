import ./helpers { heading, problem_in, season_of }
import ./log { Kind }
import ./screens { Screen }

test "ditto marks don't make rows vanish" {
  text = """
    time,event,blocks,crew
    2026-08-04 04:00,requested,12,Yaw
    2026-08-04 04:30,collected,6,"
    2026-08-04 05:00,made,30,
    2026-08-04 05:10,collected,6,"
    """
  expect problem_in(text.replace("2026-08-04", each("2026-08-04", "04/08/2026")))
    == `3: a quote mark (") joins this row to the ones below it`
}

test "a quote mark in the heading doesn't make rows vanish" {
  (name, row) = each(
    (`"`, `,2026-08-04 05.30,made,1,"`),
    (`"note`, `,2026-08-04 05:30,made,1,"`),
    (`"note`, `Ama",2026-08-04 05:30,made,1,`),
  )

  expect problem_in("crew,time,event,blocks,{name}\n{row}")
    == `1: a quote mark (") joins this row to the ones below it`
}

// What may be in a cell of free text, as it's written in the file.
table Remark | text: Str              | is_sound: Bool {
  nothing    | ""                     | true
  name       | "Ama"                  | true
  quoted     | `"Ama, ""Jr""; Yaw"`   | true
  two_lines  | "\"late,\nmade,slow\"" | true
  one_line   | `", and;"`             | true
  saved_mark | `""""`                 | true
  mark_first | "\"\"\",\n\"\"\""      | true
  ditto      | `"`                    | false
  ditto_gap  | `" `                   | false
  never_shut | `"Ama`                 | false
  never_open | `Ama"`                 | false
}

test "a log is read whole or refused, and it's read if its quotes are sound" (
  last_heading: Remark,
  rows: List<(Remark, Kind, u8, Remark)>,
) {
  separator = each(",", ";", "\t", "|")
  var text = ["crew", "time", "event", "blocks", last_heading.text].join(separator)
  for (crew, kind, blocks, note) in rows {
    text.add("\n")
    text.add([crew.text, "2026-08-04 05:30", kind.name, "{blocks}", note.text].join(separator))
  }

  entries = log.parse("", text) catch _ {
    expect not last_heading.is_sound
      or rows.any(((crew, _, _, note)) => not crew.is_sound or not note.is_sound)
    return
  }

  expect entries.map(entry => (entry.kind, entry.blocks))
    == rows.map(((_, kind, blocks, _)) => (kind, u32(blocks)))
}

// A row's time, event and blocks, as they may be typed by hand.
table Typing   | text: Str {
  right        | "2026-08-04 05:30,made,1"
  bad_time     | "2026-08-04 05.30,made,1"
  bad_event    | "2026-08-04 05:30,mde,1"
  run_together | "5:30 AM mde 1"
}

type TypedRows = List<(Remark, Typing, Remark)> where it.size <= 4

test "a log is read whole or refused, even if rows are mistyped too" (rows: TypedRows) {
  // A mistyped row below `"Ama` can't be told from the second line of a remark.
  kept = rows.filter(((note, _, crew)) => note is not :never_shut and crew is not :never_shut)
  lines = kept.map(((note, typing, crew)) => "{note.text},{typing.text},{crew.text}")
  first = ",{Typing.right.text},{each("", `"`)}"
  text = "note,time,event,blocks,crew\n{first}\n{lines.join("\n")}"
  entries = log.parse("", in_each_style(text)) catch _ { return }
  expect entries.size == 1 + kept.size
}

fn in_each_style(text: Str) -> Text {
  text.replace(",", each(",", ";", "\t", "|")).replace("\n", each("\n", "\r\n"))
}

test "a ditto mark that runs on is reported at its row, whatever is below it" (
  above: Remark,
  beside: Remark,
  below: TypedRows,
) {
  (note, crew) =
    (if above.is_sound { above.text } else { "" }, if beside.is_sound { beside.text } else { "" })
  before = "note,time,event,blocks,crew\n{note},{Typing.right.text},\n\n"
  mark = each(`"`, ` "  `, "\"\u{a0}")
  row = each("{mark},{Typing.right.text},Ama", "{crew},{Typing.right.text},{mark}")
  lines = below.map(((left, typing, right)) => "{left.text},{typing.text},{right.text}\n")
  expect problem_in(in_each_style("{before}{row}\n{lines.join("")}the end"))
    == "{before.count("\n") + 1}: a quote mark (\") joins this row to the ones below it"
}

test "a fault above a ditto mark is reported first" {
  ditto = "{Typing.right.text},\"\n"
  expect problem_in("{heading}{Typing.bad_time.text},\n{ditto}{ditto}")
    .starts_with("2: time should")
  expect problem_in("{heading}{Typing.right.text},5\" pipe\n{ditto}{ditto}{ditto}")
    == "2: an unquoted cell contains a quote"
}

test "a ditto mark on the last line joins nothing, and is still refused" {
  expect problem_in("{heading}{Typing.right.text},\"{each("", "\n")}") == "2: a quote isn't closed"
}

test "a remark of several lines is refused if it begins as a ditto mark would" {
  row = "{heading}{Typing.right.text},"
  expect problem_in("{row}\"{each("\n", ",", " ,")}belt\nmended\"")
    == `2: a quote mark (") joins this row to the ones below it`
  expect problem_in("{row}\"{each(" ", ";")}belt\n\"\n{Typing.right.text},") == "none"
}

test "a remark of two lines, and a quote mark as a spreadsheet saves it, lose no row" {
  text = [
    "time,event,blocks,crew,note",
    "2026-08-03 02:00,made,30,,big machine",
    `2026-08-03 03:00,made,30,,"belt slipped,`,
    `mended at dawn"`,
    `2026-08-03 04:00,made,30,,""""`,
  ].join("\n")
  screen = Screen(season_of(text))
  expect screen.text().contains("90 made") and screen.listed("f").is_empty()
}
