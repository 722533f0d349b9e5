// Shares out the rows of the chart's page. The chart gets those that the other parts leave.

pub const title_rows = 1
pub const strip_rows = 3
const legend_rows = 1
const least_chart_rows = 6

// On a shorter page, the strips give way to the chart.
const least_rows_for_strips = 20

// The readout grows with the page, by one row in this many, and within these limits.
const rows_per_readout_row = 3
const least_readout_rows = 4
const most_readout_rows = 14

pub data Layout {
  has_strips: Bool,
  readout_rows: Size,
  // The most that the readout may take, if its lines wrap.
  wrapped_readout_rows: Size,
}

// `rows` leaves out the line of key hints below the page.
pub fn Layout.new(rows: Size) -> Layout {
  readout_rows = (rows / rows_per_readout_row).clamp(least_readout_rows, most_readout_rows)
  least_above = title_rows + legend_rows + least_chart_rows + strip_rows
  Layout {
    has_strips: rows >= least_rows_for_strips,
    readout_rows,
    wrapped_readout_rows: max(readout_rows, rows - least_above),
  }
}
