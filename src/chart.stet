// Draws a pair of curves with their axes, and the cursor's rulers between them.
import extra/tui { Frame, Run, Style }
import ./clock { Minute }
import ./curves { Pair, Shade }
import ./ledger { Totals }
import ./plot { Plot }
import ./scales { BlockScale, TimeScale, dots_across }
import ./season { Season }
import ./shortages { Shortage }
import ./styles
import ./window { Window }

// The columns at the left, for the block counts.
pub const margin = 8

table shade_look(shade: Shade) -> (Char, Style) {
  :stock      => ('░', Style { color: :cyan, dim: true })
  :ice_there  => ('░', Style { color: :yellow, dim: true })
  :short      => ('▒', Style { color: :red })
  :impossible => ('!', Style { color: :magenta, bold: true })
}

table upper_style(pair: Pair) -> Style {
  :ice   => styles.ice
  :boats => styles.waiting
}

pub fn legend(season: Season, pair: Pair) -> List<Run> {
  var runs: List<Run> = [
    Run { text: "⠒⠒ {pair.upper_name}  ", style: upper_style(pair) },
    Run { text: "⠒⠒ {pair.lower_name(season)}", style: styles.taken },
  ]

  between: (Shade, Str) = if pair is :ice { (:stock, "stock") } else { (:ice_there, "ice there") }
  for (shade, name) in [between, (:short, "short")] {
    (mark, style) = shade_look(shade)
    runs += [Run { text: "  {mark} ", style }, Run { text: name }]
  }

  runs
}

// The bottom row of the frame is the time axis.
pub fn draw(
  edit frame: Frame,
  season: Season,
  shown: Window,
  pair: Pair,
  traced: Shortage? = none,
) {
  if frame.columns <= margin or frame.rows < 2 { return }
  times = TimeScale { start: shown.start, span: shown.span, columns: frame.columns - margin }
  before = season.history.books.at(shown.start - 1)
  samples = sample(season, times, shown.last)
  heights = fit(pair, samples + [before, season.history.books.at(shown.cursor)], frame.rows - 1)

  var plot = Plot.new(times.columns, heights.rows)
  totals = [before] + samples
  draw_curve(edit plot, heights, totals.map(each => pair.lower(each)), styles.taken)
  draw_curve(edit plot, heights, totals.map(each => pair.upper(each)), upper_style(pair))
  shade_bands(edit plot, heights, pair, samples)
  if traced is some(shortage) { draw_fall(edit plot, times, heights, shortage) }
  draw_rulers(edit plot, times, heights, season, shown.cursor, pair)
  plot.draw(edit frame, margin)
  draw_axes(edit frame, times, heights)
}

// The totals for each column of dots, as far as the logs go.
fn sample(season: Season, times: TimeScale, last_logged: Minute) -> List<Totals> {
  var samples = List<Totals>()
  for dot in 0..times.dots() {
    (first, last) = times.minutes_at(dot)
    if first <= last_logged { samples.push(season.history.books.at(last)) }
  }

  samples
}

fn fit(pair: Pair, samples: [Totals], rows: Int) -> BlockScale {
  var low = pair.lower(samples[0]), high = low
  for totals in samples {
    low = min(low, min(pair.lower(totals), pair.upper(totals)))
    high = max(high, max(pair.lower(totals) + totals.owed(), pair.upper(totals)))
  }

  BlockScale { low, high: max(high, low + 1), rows }
}

// The first count is the one from just before the window.
fn draw_curve(edit plot: Plot, heights: BlockScale, counts: [Int], style: Style) {
  for x in 0..counts.size - 1 {
    plot.draw_stroke(x, heights.dot_of(counts[x]), heights.dot_of(counts[x + 1]), style)
  }
}

fn shade_bands(edit plot: Plot, heights: BlockScale, pair: Pair, samples: [Totals]) {
  for x, totals in samples {
    for band in pair.bands(totals) {
      (mark, style) = shade_look(band.shade)
      for row in heights.row_of(band.high)..=heights.row_of(band.low) {
        plot.mark_behind(x / dots_across, row, mark, style)
      }
    }
  }
}

// A bracket along the top, from when the stock began falling to the start of the shortage.
fn draw_fall(edit plot: Plot, times: TimeScale, heights: BlockScale, shortage: Shortage) {
  fall = shortage.fall else return
  (from, to) = (times.column_of(fall.began), times.column_of(shortage.start))
  for column in max(from, 0)..=min(to, times.columns - 1) {
    if column == from or column == to {
      for row in 1..heights.rows { plot.mark_behind(column, row, '╎', styles.falling) }
    }

    mark = if column == to { '╮' } else if column == from { '╭' } else { '╌' }
    plot.mark_behind(column, 0, mark, styles.falling)
  }

  text = " stock falling "
  inside = max(from, 0) + 2
  plot.label(
    text,
    [(if inside + text.size < to { inside } else { from - text.size }, 0)],
    styles.falling,
  )
}

// The rulers meet on the lower curve. One runs up to the upper curve, and the other back to it.
fn draw_rulers(
  edit plot: Plot,
  times: TimeScale,
  heights: BlockScale,
  season: Season,
  cursor: Minute,
  pair: Pair,
) {
  totals = season.history.books.at(cursor)
  gap = pair.upper(totals) - pair.lower(totals)
  column = times.column_of(cursor)
  (top, corner) = (heights.row_of(pair.upper(totals)), heights.row_of(pair.lower(totals)))

  for row in 0..heights.rows { plot.mark_behind(column, row, '┊', styles.plain) }
  for row in min(top, corner)..=max(top, corner) { plot.mark_over(column, row, '┃', styles.strong) }

  if pair.waiting_since(season, cursor) is some(since) {
    draw_time_ruler(edit plot, times.column_of(since), column, corner, cursor - since)
  }

  plot.mark_over(column, corner, '●', styles.strong)
  if gap != 0 {
    text = " {gap.with_commas()} {pair.gap_name} "
    rows = [(top + corner) / 2, corner + 1, top - 1]
    plot.label(text, rows.flat_map(row => [(column + 1, row), (column - text.size, row)]))
  }
}

// `from` is negative if the ruler starts before the window does.
fn draw_time_ruler(edit plot: Plot, from: Int, to: Int, row: Int, minutes: Int) {
  left = max(from, 0)
  for column in left..to { plot.mark_over(column, row, '━', styles.strong) }
  if from < 0 { plot.mark_over(0, row, '◀', styles.strong) }

  text = " {clock.length_text(minutes)} "
  centered = min((left + to - text.size) / 2 + 1, to - text.size)
  beside = if centered > left { centered } else { left - text.size }
  plot.label(text, [(beside, row), (centered, row + 1), (centered, row - 1), (to + 1, row + 1)])
}

fn draw_axes(edit frame: Frame, times: TimeScale, heights: BlockScale) {
  for row in 0..heights.rows { frame.put(margin - 1, row, "│", styles.faint) }
  for tick in heights.ticks() {
    frame.put(0, tick.place, "{tick.text.pad_start(margin - 1)}┤", styles.faint)
  }

  frame.put(margin - 1, heights.rows, "└{"─".repeat(times.columns)}", styles.faint)
  for tick in times.ticks() {
    frame.put(margin + tick.place, heights.rows, "┴", styles.faint)
    if tick.place + tick.text.size < times.columns {
      frame.put(margin + tick.place + 1, heights.rows, tick.text, styles.plain)
    }
  }
}
