// Reads the ice house's logs, which are CSV files with a row for each thing that happened.
import csv
import unicode
import ./clock { Minute }

pub type Kind = made | requested | collected | discarded | canceled

// One row of a log. `crew` is empty if the row names none.
pub data Entry {
  time: Minute,
  kind: Kind,
  blocks: u32,
  crew: Text = "",
  file: Text = "",
  line: Size = 0,
}

pub data BadRow { line: Size, problem: Text }

const needed_columns = ["time", "event", "blocks"]
const separators: List<csv.Separator> = [',', ';', '\t', '|']

// Returns every row, or fails at the first that can't be read. To skip a row would put every later
// total wrong.
pub fn parse(file: Str, text: Str) -> List<Entry> {
  separator = separator_of(text)
  ditto_row = first_row_run_on_by_ditto(text, separator)
  entries = read_rows(file, text, separator) catch failure {
    bad = match failure {
      csv.ParseError(error) => BadRow { line: error.line, problem: "{error.kind.message()}" }
      BadRow(row) => row
    }

    // From a ditto mark's row on, any fault may be the mark's doing.
    fail if ditto_row is some(line) and line <= bad.line { joined_rows(line) } else { bad }
  }

  if ditto_row is some(line) { fail joined_rows(line) }
  entries
}

fn read_rows(file: Str, text: Str, separator: csv.Separator) -> List<Entry> {
  var reader = csv.named_reader(text, separator)

  // A heading may have any number of cells, so a row that's joined to it needn't be in just one.
  whole_heading = reader.names.join("{Char(separator)}")
  if holds_a_row(whole_heading, separator) { fail joined_rows(reader.line) }
  reader.rename_columns(name => column_name(name))
  for column in needed_columns {
    if not reader.names.any(name => name == column) {
      fail BadRow { line: reader.line, problem: "the heading has no \"{column}\" column" }
    }
  }

  var entries = List<Entry>()
  while reader.next() {
    // A spreadsheet saves an empty row as a line of commas.
    if reader.row.all(text_in_cell => unicode.trim(text_in_cell).is_empty()) { continue }
    if reader.row.any(text_in_cell => holds_a_row(text_in_cell, separator)) {
      fail joined_rows(reader.line)
    }

    entries.push(read_entry(file, reader))
  }

  entries
}

fn column_name(heading: Str) -> Text { unicode.trim(heading).lower_ascii() }

// Only the heading decides, since a remark below it may have any punctuation.
fn separator_of(text: Str) -> csv.Separator {
  separators.min_by(separator => columns_missing(text, separator)) else panic("there are four")
}

fn columns_missing(text: Str, separator: csv.Separator) -> Int {
  var reader = csv.reader(text, separator)
  _ = reader.next() catch _ { return needed_columns.size }
  needed_columns.count(column => not reader.row.any(heading => column_name(heading) == column))
}

fn joined_rows(line: Size) -> BadRow {
  BadRow { line, problem: "a quote mark (\") joins this row to the ones below it" }
}

// The line of the first row in which a ditto mark opens a cell that runs on to another line. This
// goes by the text as it's typed, since what follows such a mark may not be CSV at all.
fn first_row_run_on_by_ditto(text: Str, separator: csv.Separator) -> Size? {
  var row_line: Size = 1, is_in_quotes = false, is_ditto = false
  for index, line in text.lines() {
    if is_in_quotes and is_ditto { return row_line }
    if not is_in_quotes { row_line = index + 1 }
    if not line.has('"') { continue }
    for typed in line.split(separator) {
      if not is_in_quotes { is_ditto = unicode.trim(typed) == `"` }
      if typed.count(`"`) % 2 == 1 { is_in_quotes = not is_in_quotes }
    }
  }

  none
}

// All that's between two stray quotes is read as one cell. A remark may have several lines too, but
// not a row's time and event.
fn holds_a_row(text_in_cell: Str, separator: csv.Separator) -> Bool {
  if not text_in_cell.has('\n') { return false }
  pieces = text_in_cell.split_in(ascii_set([separator, '\n'])).map(piece => unicode.trim(piece))
  pieces.any(piece => clock.parse(piece) is not none)
    and pieces.any(piece => parse_kind(piece) is not none)
}

fn read_entry(file: Str, reader: csv.Reader) -> Entry {
  time = clock.parse(cell(reader, "time"))
    else fail bad_cell(reader, "time", "a time such as 2026-08-04 05:30")
  kind = parse_kind(cell(reader, "event"))
    else fail bad_cell(reader, "event", "made, requested, collected, discarded or canceled")
  blocks = parse_blocks(cell(reader, "blocks")) else fail bad_cell(
    reader,
    "blocks",
    "a whole number from 0 to {Int(u32.max_value()).with_commas()}",
  )
  Entry { time, kind, blocks, crew: cell(reader, "crew"), file, line: reader.line }
}

fn parse_kind(text: Str) -> Kind? {
  name = text.lower_ascii()
  if name == "cancelled" { :canceled } else { Kind.from_name(name) }
}

fn parse_blocks(text: Str) -> u32? { u32.of(try text.to_u64()) }

// The crew column may be left out, and its cells are then empty.
fn cell(reader: csv.Reader, column: Str) -> Text { unicode.trim(reader.get(column) else "") }

fn bad_cell(reader: csv.Reader, column: Str, expected: Str) -> BadRow {
  BadRow {
    line: reader.line,
    problem: "{column} should be {expected}, and not \"{cell(reader, column)}\"",
  }
}
