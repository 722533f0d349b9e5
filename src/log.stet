// Reads the ice house's logs, which are CSV files with a row for each thing that happened.
import csv
import ./clock { Minute }

pub type Kind = made | requested | collected | discarded

// One row of a log. `crew` is empty if the row names none.
pub data Entry {
  time: Minute,
  kind: Kind,
  blocks: u32,
  crew: Text = "",
  file: Text = "",
  line: Size = 0,
}

pub data BadRow { line: Size, problem: Text }

const needed_columns = ["time", "event", "blocks"]

// Returns every row, or fails at the first that can't be read. To skip a row would put every later
// total wrong.
pub fn parse(file: Str, text: Str) -> List<Entry> {
  read_rows(file, text) catch csv.ParseError(error) {
    fail BadRow { line: error.line, problem: "{error.kind.message()}" }
  }
}

fn read_rows(file: Str, text: Str) -> List<Entry> {
  var reader = csv.named_reader(text, csv.guess_separator(text))
  reader.rename_columns(name => name.trim().lower_ascii())
  for column in needed_columns {
    if not reader.names.any(name => name == column) {
      fail BadRow { line: 1, problem: "the heading has no \"{column}\" column" }
    }
  }

  var entries = List<Entry>()
  while reader.next() {
    // A spreadsheet saves an empty row as a line of commas.
    if reader.row.all(text_in_cell => text_in_cell.is_blank()) { continue }
    entries.push(read_entry(file, reader))
  }

  entries
}

fn read_entry(file: Str, reader: csv.Reader) -> Entry {
  time = clock.parse(cell(reader, "time"))
    else fail bad_cell(reader, "time", "a time such as 2026-08-04 05:30")
  kind = Kind.from_name(cell(reader, "event").lower_ascii())
    else fail bad_cell(reader, "event", "made, requested, collected or discarded")
  blocks = parse_blocks(cell(reader, "blocks")) else fail bad_cell(
    reader,
    "blocks",
    "a whole number from 0 to {Int(u32.max_value()).with_commas()}",
  )
  Entry { time, kind, blocks, crew: cell(reader, "crew"), file, line: reader.line }
}

fn parse_blocks(text: Str) -> u32? { u32.of(try text.to_u64()) }

// The crew column may be left out, and its cells are then empty.
fn cell(reader: csv.Reader, column: Str) -> Text { (reader.get(column) else "").trim() }

fn bad_cell(reader: csv.Reader, column: Str, expected: Str) -> BadRow {
  BadRow {
    line: reader.line,
    problem: "{column} should be {expected}, and not \"{cell(reader, column)}\"",
  }
}
