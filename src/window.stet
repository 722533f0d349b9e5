// The stretch of time that's on the screen, and the cursor in it.
import ./clock { Minute, day, hour, week }

pub const month = 30 * day
const morning_start = 4 * hour
const morning_span = 8 * hour

const zoom_spans = [
  hour,
  3 * hour,
  6 * hour,
  12 * hour,
  day,
  3 * day,
  week,
  2 * week,
  month,
  90 * day,
  365 * day,
]

// An arrow key moves the cursor by the first of these that crosses the window in `presses_across`.
const strides = [1, 2, 5, 10, 20, 30, hour, 2 * hour, 3 * hour, 6 * hour, 12 * hour, day]
const presses_across = 90

pub table Direction | sign: Int {
  back              | -1
  forward           | 1
}

// `first` and `last` are the times of the logs' first and last rows.
pub type Window {
  pub readonly first: Minute,
  pub readonly last: Minute,
  pub readonly start: Minute,
  pub readonly span: Int,
  pub readonly cursor: Minute,
}
  // The cursor is always on the screen, and at a time that the logs cover.
  claim @start <= @cursor < @start + @span and @first <= @cursor <= @last
  claim every method { @first == old @first and @last == old @last }

// Shows the whole of the logs, with the cursor at their end.
pub fn Window.new(first: Minute, last: Minute) -> Window {
  require first <= last
  claim result.first == first and result.last == last

  start = start_of_hour(first)
  Window { first, last, start, span: start_of_hour(last) + hour - start, cursor: last }
}

fn start_of_hour(minute: Minute) -> Minute { minute - minute.floor_mod(hour) }

pub fn Window.end(self) -> Minute { @start + @span }

pub fn Window.whole_span(self) -> Int { Window.new(@first, @last).span }

// Comes as close to what's asked as the logs allow, scrolling as little as will show the cursor.
fn Window.place(edit self, start: Minute, span: Int, cursor: Minute) {
  require span > 0
  claim @cursor == cursor.clamp(@first, @last)
  claim if span <= @last - @first { @span == span }

  whole = Window.new(@first, @last)
  new_cursor = cursor.clamp(@first, @last)
  new_span = min(span, whole.span)
  within_logs = start.clamp(whole.start, whole.end() - new_span)
  self = Window {
    ..self,
    start: within_logs.clamp(new_cursor - new_span + 1, new_cursor),
    span: new_span,
    cursor: new_cursor,
  }
}

// Moves the cursor, and centers the window on it if it would otherwise be out of sight.
pub fn Window.jump_to(edit self, minute: Minute) {
  claim if @first <= minute <= @last { @cursor == minute }

  @place(if @start <= minute < @end() { @start } else { minute - @span / 2 }, @span, minute)
}

// Moves the cursor to the next round time.
pub fn Window.nudge(edit self, direction: Direction) {
  least = @span.ceil_div(presses_across)
  stride = strides.first_where(each => each >= least) else least.round_up(day)
  target = match direction {
    :back => (@cursor - 1).floor_div(stride) * stride
    :forward => (@cursor.floor_div(stride) + 1) * stride
  }

  @place(@start, @span, target)
}

// Moves the window and the cursor together, by half a screen.
pub fn Window.scroll(edit self, direction: Direction) {
  distance = direction.sign * (@span / 2)
  @place(@start + distance, @span, @cursor + distance)
}

pub fn Window.zoom_to(edit self, span: Int) {
  require span > 0
  claim @cursor == old @cursor
  claim if span <= @last - @first { @span == span }

  @place(@cursor - span / 2, span, @cursor)
}

pub fn Window.zoom_in(edit self) {
  @zoom_to(zoom_spans.last_where(span => span < @span) else @span)
}

pub fn Window.zoom_out(edit self) {
  @zoom_to(zoom_spans.first_where(span => span > @span) else @whole_span())
}

// Shows the day that begins at this midnight, with the cursor as early in it as the logs allow.
pub fn Window.show_day(edit self, midnight: Minute) {
  claim @cursor == midnight.clamp(@first, @last)

  @place(midnight, day, midnight)
}

// Shows the morning of the cursor's day, and brings the cursor into it.
pub fn Window.show_morning(edit self) {
  start = clock.start_of_day(@cursor) + morning_start
  @place(start, morning_span, @cursor.clamp(start, start + morning_span - 1))
}

// Zooms to show all of a stretch of time, with a margin, and puts the cursor at its start.
pub fn Window.frame(edit self, from: Minute, to: Minute) {
  require from <= to

  needed = max((to - from) * 5 / 4, 6 * hour)
  span = zoom_spans.first_where(each => each >= needed) else needed
  @place(from + (to - from) / 2 - span / 2, span, from)
}
