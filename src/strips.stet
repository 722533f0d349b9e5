// Draws the stock and the waiting below the chart, on its time axis. Over a season the curves are
// too close to read, and a shortage of ten minutes still has to show.
import extra/tui { Frame, Style }
import ./chart { margin }
import ./clock { Minute }
import ./ledger { Ledger }
import ./scales { TimeScale }
import ./spells { Trouble }
import ./styles
import ./window { Window }

const eighths = [" ", "▁", "▂", "▃", "▄", "▅", "▆", "▇", "█"]

// The worst that happened in one column's time.
data Worst { stock: Int, has_wait: Bool, has_shortage: Bool }

// Returns the columns as far as the logs go.
fn worst_by_column(books: Ledger, times: TimeScale, logs: Window) -> List<Worst> {
  var columns = List<Worst>()
  for column in 0..times.columns {
    (first, last) = times.minutes_in(column)
    if first > logs.last { break }

    // Before the first row, the store isn't known to be empty.
    from = if last >= logs.first { max(first, logs.first) } else { first }
    var worst = Worst { stock: books.at(from).stock(), has_wait: false, has_shortage: false }
    for step_count in books.steps_by(from)..=books.steps_by(last) {
      totals = books.totals_after(step_count)
      worst.stock = min(worst.stock, totals.stock())
      if totals.owed() > 0 { worst.has_wait = true }
      if Trouble.shortage.depth(totals) > 0 { worst.has_shortage = true }
    }

    columns.push(worst)
  }

  columns
}

// The frame's last row shows the waiting, and the rest show the lowest stock in each column.
pub fn draw(edit frame: Frame, books: Ledger, shown: Window) {
  if frame.columns <= margin or frame.rows < 2 { return }
  times = TimeScale { start: shown.start, span: shown.span, columns: frame.columns - margin }
  columns = worst_by_column(books, times, shown)
  highest = columns.map(worst => worst.stock).max() else panic("the cursor's column is there")
  bar_rows = frame.rows - 1

  if bar_rows > 1 and highest > 0 { put_title(edit frame, 0, scales.short_count(highest)) }
  put_title(edit frame, bar_rows - 1, "stock")
  put_title(edit frame, bar_rows, "waits")

  for column, worst in columns {
    is_cursor = column == times.column_of(shown.cursor)
    style = if is_cursor { styles.strong } else { Style { color: :cyan } }
    if worst.stock < 0 {
      frame.put(margin + column, bar_rows - 1, "!", styles.impossible)
    } else if worst.stock > 0 {
      draw_bar(edit frame, margin + column, (worst.stock * bar_rows * 8).ceil_div(highest), style)
    }

    if worst.has_shortage {
      frame.put(margin + column, bar_rows, "▲", styles.short)
    } else if worst.has_wait {
      frame.put(margin + column, bar_rows, "·", styles.waiting)
    }
  }
}

fn put_title(edit frame: Frame, row: Int, title: Str) {
  frame.put(0, row, title.pad_start(margin - 1), styles.faint)
}

// The bar stands on the row above the frame's last.
fn draw_bar(edit frame: Frame, column: Int, height_in_eighths: Int, style: Style) {
  for level in 0..height_in_eighths.ceil_div(8) {
    frame.put(column, frame.rows - 2 - level, eighths[min(height_in_eighths - level * 8, 8)], style)
  }
}
