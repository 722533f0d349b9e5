// Reads a log as CSV, and refuses it if a stray quote mark would make rows vanish. A quote mark
// opens a cell that runs to the next one, and swallows any rows between them. But a real remark may
// have several lines too, so such a cell is refused only in two cases:
//
// 1. A ditto mark opens it. That's a quote mark that's alone in its cell, but for spaces.
// 2. It holds a row's time and event, however it was opened.
//
// Neither is enough alone. The first misses a remark such as `"Ama` that was never closed, and the
// second misses a swallowed row that's mistyped. If both slips meet, the row can't be told from a
// line of the remark, and the log loads, as README.md warns.
import csv
import unicode
import ./clock
import ./log { BadRow }

// Passes on the heading and then each row. It fails with the log's first fault, whether that's in
// its quotes, in its CSV, or one that these two find.
pub fn read_csv(
  text: Str,
  separator: csv.Separator,
  on_heading: fn(edit csv.Reader) fails BadRow | csv.ParseError,
  on_row: fn(csv.Reader) fails BadRow,
) {
  ditto_row = first_row_run_on_by_ditto(text, separator)
  var fault: BadRow? = none
  read_unless_swallowed(text, separator, on_heading, on_row) catch failure {
    fault = match failure {
      csv.ParseError(error) => BadRow { line: error.line, problem: "{error.kind.message()}" }
      BadRow(row) => row
    }
  }

  // From a ditto mark's row on, any fault may be the mark's doing.
  if ditto_row is some(line) and line <= (fault?.line else line) { fail joined_rows(line) }
  if fault is some(bad) { fail bad }
}

fn read_unless_swallowed(
  text: Str,
  separator: csv.Separator,
  on_heading: fn(edit csv.Reader) fails BadRow | csv.ParseError,
  on_row: fn(csv.Reader) fails BadRow,
) {
  var reader = csv.named_reader(text, separator)

  // A heading may have any number of cells, so a row that's joined to it needn't be in just one.
  refuse_if_it_holds_a_row(reader.names.join("{Char(separator)}"), separator, reader.line)
  on_heading(edit reader)
  while reader.next() {
    for cell in reader.row { refuse_if_it_holds_a_row(cell, separator, reader.line) }
    on_row(reader)
  }
}

// The line of the first row in which a ditto mark opens a cell that runs on to another line. This
// goes by the text as it's typed, since what follows such a mark may not be CSV at all.
fn first_row_run_on_by_ditto(text: Str, separator: csv.Separator) -> Size? {
  var row_line: Size = 1, is_in_quotes = false, is_ditto = false
  for index, line in text.lines() {
    if is_in_quotes and is_ditto { return row_line }
    if not is_in_quotes { row_line = index + 1 }
    if not line.has('"') { continue }
    for typed in line.split(separator) {
      if not is_in_quotes { is_ditto = unicode.trim(typed) == `"` }
      if typed.count(`"`) % 2 == 1 { is_in_quotes = not is_in_quotes }
    }
  }

  none
}

fn refuse_if_it_holds_a_row(cell: Str, separator: csv.Separator, line: Size) {
  if not cell.has('\n') { return }
  pieces = cell.split_in(ascii_set([separator, '\n'])).map(piece => unicode.trim(piece))
  has_time = pieces.any(piece => clock.parse(piece) is not none)
  if has_time and pieces.any(piece => log.parse_kind(piece) is not none) { fail joined_rows(line) }
}

fn joined_rows(line: Size) -> BadRow {
  BadRow { line, problem: "a quote mark (\") joins this row to the ones below it" }
}
