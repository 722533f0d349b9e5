// The measurements at the cursor, in words and numbers.
import extra/term_ui as ui
import extra/tui { Run }
import ./blame
import ./clock { Minute, length_text, moment_text }
import ./flags { Flag }
import ./layout { Layout }
import ./ledger { Ledger, Totals }
import ./queue
import ./season { Season }
import ./shortages { Shortage }
import ./styles
import ./wording { OrderColumn }

const headline_rows = 1
const heading_rows = 1
const crew_width = 17

// With the crew's name, these fill 80 columns. The others close up to make room for "Canceled".
table least_width(column: OrderColumn, has_canceled_column: Bool) -> Int {
  :asked                              | _     => 16
  :canceled                           | _     => 8
  :blocks                             | false => 9
  :blocks                             | true  => 6
  :waited or :ice_short or :ice_there | false => 11
  :waited or :ice_short or :ice_there | true  => 9
}

// The headline and each note count as one row, even if they wrap, and the orders get the rest.
pub fn show(season: Season, cursor: Minute, flag: Size?, shortage: Size?, parts: Layout) {
  books = season.history.books
  var notes: List<Run> = [Run { text: balance(books.at(cursor)), style: styles.faint }]
  if flag is some(index) {
    notes.push(Run { text: flag_text(books, season.flags[index]), style: styles.flag })
  }

  if shortage is some(index) { notes += explain_shortage(season, index) }
  order_rows = max(parts.readout_rows - headline_rows - notes.size, 0)
  ui.column(height: :at_most(parts.wrapped_readout_rows), () => {
    ui.styled_text(headline(season, cursor))
    for note in notes { ui.text(note.text, style: note.style) }

    // Lines that wrap may leave fewer rows than these, and the last one mustn't be cut off.
    ui.with_size(height: :fixed(order_rows), (_, room) => nearby_orders(season, cursor, room))
  })
}

fn headline(season: Season, cursor: Minute) -> List<Run> {
  stock = season.history.books.at(cursor).stock()
  gap = Run { text: "  " }
  var runs: List<Run> = [Run { text: moment_text(cursor), style: styles.strong }, gap]
  if stock < 0 {
    runs.push(Run { text: "Stock {stock.with_commas()} is impossible", style: styles.impossible })
  } else {
    runs.push(Run { text: "Stock {stock.with_commas()}", style: styles.ice })
  }

  if season.history.books.oldest_ice(cursor) is some(made_at) {
    runs += [gap, Run { text: "Oldest ice {length_text(cursor - made_at)}", style: styles.ice }]
  }

  since =
    season.history.waiting_since(cursor) else return runs + [gap, Run { text: "Nobody waiting" }]
  count = season.history.queue.waiting_count(season.history.books, cursor)
  text = "{count} waiting, up to {length_text(cursor - since)}"
  runs + [gap, Run { text, style: styles.waiting }]
}

fn balance(totals: Totals) -> Text {
  "{totals.made.with_commas()} made = {totals.collected.with_commas()} collected"
    + " + {totals.discarded.with_commas()} discarded + {totals.stock().with_commas()} in stock"
}

fn flag_text(books: Ledger, flag: Flag) -> Text {
  entry = flag.entry(books)
  "{wording.problem_text(flag.problem, entry)} ({entry.file}, line {entry.line})"
}

fn explain_shortage(season: Season, index: Size) -> List<Run> {
  shortage = season.shortages[index]
  length = if shortage.finish is some(finish) {
    "for {length_text(finish - shortage.start)}"
  } else {
    "and not over"
  }

  name = if shortage.is_doubtful { "Doubtful shortage" } else { "Shortage" }
  text = "{name} {index + 1} of {season.shortages.size}: {moment_text(shortage.start)} {length},"
    + " up to {shortage.most_lacking.with_noun("block", "blocks")} short"
  [Run { text, style: styles.short }, explain_fall(shortage)]
}

fn explain_fall(shortage: Shortage) -> Run {
  fall = shortage.fall
    else return Run { text: "The stock wasn't falling. The orders were more than it held." }
  text = "Falling since {moment_text(fall.began)} from {fall.from_stock}:"
    + " +{fall.made} made -{fall.collected} collected -{fall.discarded} discarded"
  Run { text, style: styles.falling }
}

// The places of up to `most` waiting crews, from the front of the queue. If that would leave out
// the first that's short of ice, it replaces the last.
fn crews_to_list(season: Season, cursor: Minute, most: Size) -> List<Size> {
  spec front = queue.waiting_before(
    season.history.queue, season.history.books, cursor, season.history.queue.orders.size,
  ).first_items(most)
  spec first_short = season.history.queue.orders.find_where(
    order => order.time <= cursor and blame.was_short(season.history.books, order, cursor)
  )
  claim if first_short is some(place) and most > 0 { result.has(place) }
  claim result.size == front.size and every i in 0..front.size - 1 { result[i] == front[i] }

  var places = season.history.queue.waiting_at(season.history.books, cursor, most)
  short = blame.first_short(season.history, cursor) else return places
  if most > 0 and not places.has(short) { places[places.size - 1] = short }
  places
}

// Lists the crews that are waiting. Any rows left over go to the waits that ended last.
fn nearby_orders(season: Season, cursor: Minute, rows: Size) {
  crew_rows = rows - heading_rows
  if crew_rows <= 0 { return }
  waiting = crews_to_list(season, cursor, most: crew_rows)
  ended = season.history.queue.endings[..season.history.queue.ended_by(cursor)].last_items(
    crew_rows - waiting.size
  )

  places = ended.map(ending => ending.place) + waiting
  cells = places.map(place => wording.order_cells(season, place, cursor))
  columns = wording.order_columns(season)
  least = columns.map(column => least_width(column, columns.has(:canceled)))
  widths = List.filled_by(columns.size, column => {
    max(least[column], cells.map(row => row[column].size).max() else 0)
  })

  // The crew's name gives up its room to a long figure, which couldn't be read if it were cut off.
  room = max(crew_width + least.sum() - widths.sum(), 0)
  order_row("Crew", room, columns.map(column => "{column.title}"), widths, styles.faint)
  for index, place in places {
    order = season.history.queue.orders[place]
    style = if order.has_ended(cursor) {
      styles.faint
    } else if blame.is_short(season.history, place, cursor) {
      styles.short
    } else {
      styles.waiting
    }

    order_row(wording.crew_name(order), room, cells[index], widths, style)
  }
}

fn order_row(crew: Str, room: Size, cells: [Text], widths: [Int], style: tui.Style) {
  ui.row(height: :fixed(1), gap: 1, () => {
    ui.label(crew, style: style, width: :fixed(room))
    for column, cell in cells {
      ui.label(cell, style: style, align: :right, width: :fixed(widths[column]))
    }
  })
}
