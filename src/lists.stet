// Pages that list every shortage, order, flag or day. Each row leads to its minute on the chart.
import extra/term_ui as ui
import ./clock { Minute, length_text, moment_text }
import ./days { Figure }
import ./season { Season }
import ./styles
import ./wording

pub table Listing | title: Str {
  shortages       | "Shortages"
  orders          | "Orders"
  flags           | "Flags"
  days            | "Days"
}

pub fn Listing.size(self, season: Season) -> Size {
  match self {
    :shortages => season.shortages.size
    :orders => season.history.queue.orders.size
    :flags => season.flags.size
    :days => days.count(season)
  }
}

pub fn Listing.time_of(self, season: Season, row: Size) -> Minute {
  match self {
    :shortages => season.shortages[row].start
    :orders => season.history.queue.orders[row].time
    :flags => season.flags[row].time
    :days => days.start(season, row)
  }
}

// The row to select when the list opens. Flags always open at the top, where the worst are.
pub fn Listing.row_near(self, season: Season, cursor: Minute) -> Size {
  row = match self {
    :shortages => season.shortages.partition_point(each => each.start <= cursor) - 1
    :orders => season.history.front_at(cursor) else (season.history.queue.placed_by(cursor) - 1)
    :flags => 0
    :days => (cursor - days.start(season, 0)) / clock.day
  }

  max(row, 0)
}

// It grows to fit its cells, since a figure that's cut off can't be read.
fn number_column(title: Str) -> ui.TableColumn {
  ui.TableColumn { title, width: :fit, align: :right }
}

fn Listing.columns(self, season: Season) -> List<ui.TableColumn> {
  match self {
    :shortages => [
      number_column("Began"),
      number_column("Lasted"),
      number_column("Short by"),
      number_column("Crews lost"),
      number_column("Falling since"),
      number_column("From"),
      // If the figures need the room, this word gives way to them.
      ui.TableColumn { title: "", width: :fill },
    ]
    :orders => [ui.TableColumn { title: "Crew", width: :fill }]
      + wording.order_columns(season).map(column => number_column(column.title))
    :flags => [
      number_column("When"),
      number_column("Line"),
      ui.TableColumn { title: "What to check", width: :fill },
    ]
    :days => [ui.TableColumn { title: "Day", width: :fixed("Mon 30 Aug".size) }]
      + Figure.all.map(figure => day_column(season, figure))
  }
}

// The width is fixed, so that the line of totals can match it. No day's figure is above the total.
// A time is rounded up to 23h 59m, since "1d 23h 00m" is longer than "2d 0h 00m".
fn day_column(season: Season, figure: Figure) -> ui.TableColumn {
  total = figure.in_all(season)
  widest = figure_text(
    figure,
    if figure.is_time { (total + 1).round_up(clock.day) - 1 } else { total },
  ).size
  ui.TableColumn {
    title: figure.title,
    width: :fixed(max(widest, figure.title.size)),
    align: :right,
  }
}

fn figure_text(figure: Figure, amount: Int) -> Text {
  if figure.is_time { length_text(amount) } else { amount.with_commas() }
}

fn Listing.cells(self, season: Season, row: Size) -> List<Text> {
  match self {
    :shortages => {
      shortage = season.shortages[row]
      [
        moment_text(shortage.start),
        if shortage.finish is some(finish) {
          length_text(finish - shortage.start)
        } else {
          "not over"
        },
        shortage.most_lacking.with_commas(),
        length_text(shortage.crew_minutes),
        if shortage.fall is some(fall) { moment_text(fall.began) } else { "no fall" },
        if shortage.fall is some(fall) { fall.from_stock.with_commas() } else { "" },
        if shortage.is_doubtful { "doubtful" } else { "" },
      ]
    }
    :orders => {
      order = season.history.queue.orders[row]
      [wording.crew_name(order)] + wording.order_cells(season, row, season.last_minute())
    }
    :flags => {
      flag = season.flags[row]
      entry = flag.entry(season.history.books)
      [
        moment_text(flag.time),
        "{entry.line}",
        "{wording.problem_text(flag.problem, entry)} ({entry.file})",
      ]
    }
    :days => [clock.day_text(days.start(season, row))]
      + Figure.all.map(figure => figure_text(figure, figure.on_day(season, row)))
  }
}

// Returns the row that's selected now.
pub fn show(listing: Listing, season: Season, selected: Size) -> Size {
  count = listing.size(season)
  var title = "{listing.title} ({count.with_commas()})"
  if listing is :flags and season.checked is some(checked) {
    title.add(", {checked.count.with_commas()} checked")
  }

  ui.label(title, style: styles.strong)
  columns = listing.columns(season)

  // A long wait is slow to measure, so a row's cells are worked out together, once.
  var cells_by_row = Map<Size, List<Text>>()
  chosen = ui.table_list(listing.name, columns, count, selected, (row, column) => {
    cells = cells_by_row.get_or_insert_by(row, () => listing.cells(season, row))
    ui.label(cells[column], align: columns[column].align)
  })

  if listing is :days { season_totals(season, columns) }
  chosen
}

// This is below the list and not in it, so that it doesn't scroll away.
fn season_totals(season: Season, columns: [ui.TableColumn]) {
  cells = ["All"] + Figure.all.map(figure => figure_text(figure, figure.in_all(season)))
  ui.row(height: :fixed(1), gap: 1, () => {
    for index, column in columns {
      ui.label(cells[index], style: styles.strong, align: column.align, width: column.width)
    }
  })
}
