// Reads the ice house's logs, which are CSV files with a row for each thing that happened.
import csv
import unicode
import ./clock { Minute }
import ./stray_quotes

pub type Kind = made | requested | collected | discarded | canceled

// One row of a log. `crew` is empty if the row names none.
pub data Entry {
  time: Minute,
  kind: Kind,
  blocks: u32,
  crew: Text = "",
  file: Text = "",
  line: Size = 0,
}

pub data BadRow { line: Size, problem: Text }

const needed_columns = ["time", "event", "blocks"]
const separators: List<csv.Separator> = [',', ';', '\t', '|']

// Returns every row, or fails at the first that can't be read. To skip a row would put every later
// total wrong.
pub fn parse(file: Str, text: Str) -> List<Entry> {
  var entries = List<Entry>()
  stray_quotes.read_csv(
    text,
    separator_of(text),
    (edit reader) => read_heading(edit reader),
    reader => {
      if not is_blank(reader.row) { entries.push(read_entry(file, reader)) }
    },
  )

  entries
}

fn read_heading(edit reader: csv.Reader) {
  reader.rename_columns(name => column_name(name))
  for column in needed_columns {
    if not reader.names.any(name => name == column) {
      fail BadRow { line: reader.line, problem: "the heading has no \"{column}\" column" }
    }
  }
}

// A spreadsheet saves an empty row as a line of commas.
fn is_blank(row: [Text]) -> Bool {
  row.all(text_in_cell => unicode.trim(text_in_cell).is_empty())
}

fn column_name(heading: Str) -> Text { unicode.trim(heading).lower_ascii() }

// Only the heading decides, since a remark below it may have any punctuation.
fn separator_of(text: Str) -> csv.Separator {
  separators.min_by(separator => columns_missing(text, separator)) else panic("there are four")
}

fn columns_missing(text: Str, separator: csv.Separator) -> Int {
  var reader = csv.reader(text, separator)
  _ = reader.next() catch _ { return needed_columns.size }
  needed_columns.count(column => not reader.row.any(heading => column_name(heading) == column))
}

fn read_entry(file: Str, reader: csv.Reader) -> Entry {
  time = clock.parse(cell(reader, "time"))
    else fail bad_cell(reader, "time", "a time such as 2026-08-04 05:30")
  kind = parse_kind(cell(reader, "event"))
    else fail bad_cell(reader, "event", "made, requested, collected, discarded or canceled")
  blocks = parse_blocks(cell(reader, "blocks")) else fail bad_cell(
    reader,
    "blocks",
    "a whole number from 0 to {Int(u32.max_value()).with_commas()}",
  )
  Entry { time, kind, blocks, crew: cell(reader, "crew"), file, line: reader.line }
}

pub fn parse_kind(text: Str) -> Kind? {
  name = text.lower_ascii()
  if name == "cancelled" { :canceled } else { Kind.from_name(name) }
}

fn parse_blocks(text: Str) -> u32? { u32.of(try text.to_u64()) }

// The crew column may be left out, and its cells are then empty.
fn cell(reader: csv.Reader, column: Str) -> Text { unicode.trim(reader.get(column) else "") }

fn bad_cell(reader: csv.Reader, column: Str, expected: Str) -> BadRow {
  BadRow {
    line: reader.line,
    problem: "{column} should be {expected}, and not \"{cell(reader, column)}\"",
  }
}
