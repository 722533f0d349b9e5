// A grid of cells for a chart: curves in braille dots, and marks that go around them.
import extra/tui { Frame, Style }
import ./scales { dots_across, dots_down }
import ./styles

const braille_blank = 0x2800
const dot_bits: [[u8; 2]; 4] = [[0x01, 0x08], [0x02, 0x10], [0x04, 0x20], [0x40, 0x80]]

data Cell { dots: u8 = 0, mark: Char = ' ', style: Style = Style {}, is_label: Bool = false }

pub type Plot { columns: Int, rows: Int, cells: List<Cell> }

pub fn Plot.new(columns: Int, rows: Int) -> Plot {
  Plot { columns, rows, cells: List.filled(columns * rows, Cell {}) }
}

fn Plot.index_of(self, column: Int, row: Int) -> Int {
  require 0 <= column < @columns and 0 <= row < @rows

  row * @columns + column
}

// Sets the dots from one height to another. A cell has one color, so where curves share it, it has
// neither's.
pub fn Plot.draw_stroke(edit self, x: Int, from_y: Int, to_y: Int, style: Style) {
  for y in min(from_y, to_y)..=max(from_y, to_y) {
    index = @index_of(x / dots_across, y / dots_down)
    edit cell = @cells[index]
    cell.style = if cell.dots == 0 or cell.style == style { style } else { styles.strong }
    cell.dots |= dot_bits[y % dots_down][x % dots_across]
  }
}

// Marks a cell, unless a curve runs through it.
pub fn Plot.mark_behind(edit self, column: Int, row: Int, mark: Char, style: Style) {
  if @cells[@index_of(column, row)].dots == 0 { @mark_over(column, row, mark, style) }
}

pub fn Plot.mark_over(edit self, column: Int, row: Int, mark: Char, style: Style) {
  index = @index_of(column, row)
  @cells[index] = Cell { mark, style }
}

// Writes ASCII text at the first (column, row) where it fits and hides no curve or other label. If
// there's no such place, it's left out.
pub fn Plot.label(edit self, text: Str, places: [(Int, Int)], style: Style = styles.strong) {
  (column, row) = places.first_where(place => @has_room(place.0, place.1, text.size)) else return
  for offset, byte in text.bytes {
    index = @index_of(column + offset, row)
    @cells[index] = Cell { mark: Char(byte), style, is_label: true }
  }
}

fn Plot.has_room(self, column: Int, row: Int, width: Int) -> Bool {
  if column < 0 or column + width > @columns or row < 0 or row >= @rows { return false }
  first = @index_of(column, row)
  @cells[first..first + width].all(cell => cell.dots == 0 and not cell.is_label)
}

pub fn Plot.draw(self, edit frame: Frame, left: Int) {
  for index, cell in @cells {
    glyph = if cell.dots == 0 {
      cell.mark
    } else {
      Char.of(u32(braille_blank + Int(cell.dots))) else panic("braille has all 256 patterns")
    }

    if glyph != ' ' {
      frame.put(left + index % @columns, index / @columns, "{glyph}", cell.style)
    }
  }
}

test "a mark goes behind a curve, or over it" {
  var plot = Plot.new(3, 2), frame = Frame.new((3, 2))
  plot.draw_stroke(0, 5, 2, styles.ice)
  plot.draw_stroke(3, 0, 0, styles.ice)
  plot.draw_stroke(4, 0, 0, styles.ice)
  for column in 0..3 { plot.mark_behind(column, 1, '.', styles.plain) }
  plot.mark_behind(1, 0, '.', styles.plain)
  plot.mark_over(2, 0, '+', styles.plain)
  plot.draw(edit frame, 0)
  expect frame.text().lines() == ["⡄⠈+", "⠃.."]
}
