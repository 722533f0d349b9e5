// Where the manager is looking, and the ways that she can move.
import ./clock
import ./curves { Pair }
import ./lists { Listing }
import ./season { Season }
import ./window { Direction, Window }

pub type Page = chart | list(Listing) | help

pub data App {
  page: Page = :chart,
  // The selected row, while a list is open.
  row: Size = 0,
  window: Window,
  pair: Pair = :ice,
  // The shortage that she last traced. Several can share a fall, so the cursor alone doesn't say.
  traced: Size? = none,
  // The flag that she last chose from the list. Several can share a minute.
  chosen_flag: Size? = none,
  // Why the last key did nothing.
  notice: Text = "",
}

pub fn App.new(season: Season) -> App {
  claim result.window.first == season.history.books.entries.first()?.time
    and result.window.last == season.history.books.entries.last()?.time

  App { window: Window.new(season.first_minute(), season.last_minute()) }
}

// Moves to the nearest minute in that direction that has a row in the logs.
pub fn App.go_to_row(edit self, season: Season, direction: Direction) {
  index = match direction {
    :back => season.history.books.steps_by(@window.cursor - 1) - 1
    :forward => season.history.books.steps_by(@window.cursor)
  }

  if season.history.books.steps.get(index) is some(step) { @window.jump_to(step.time) }
}

// The shortage that the cursor is in, or that the stock is falling toward.
pub fn App.shortage_at_cursor(self, season: Season) -> Size? {
  cursor = @window.cursor
  if @traced is some(index) and season.shortages[index].fall?.began == cursor { return index }

  next = season.shortages.partition_point(each => each.finish is some(finish) and finish <= cursor)
  shortage = try season.shortages.get(next)
  if (shortage.fall?.began else shortage.start) <= cursor { next } else { none }
}

// The flag that she chose, if it's in the cursor's minute, or else that minute's first.
pub fn App.flag_at_cursor(self, season: Season) -> Size? {
  cursor = @window.cursor
  if @chosen_flag is some(index) and season.flags[index].time == cursor { return index }
  season.flags.find_where(flag => flag.time == cursor)
}

pub fn App.go_to_shortage(edit self, season: Season, direction: Direction) {
  found = match direction {
    :back => season.shortages.last_where(each => each.start < @window.cursor)
    :forward => season.shortages.first_where(each => each.start > @window.cursor)
  }

  if found is some(shortage) {
    @window.jump_to(shortage.start)
    @traced = none
  } else {
    @notice = "There's no {if direction is :back { "earlier" } else { "later" }} shortage."
  }
}

// Goes back to when the stock began falling, or from there, forward to the shortage again.
pub fn App.trace_back(edit self, season: Season) {
  index = @shortage_at_cursor(season) else {
    @notice = "There's no shortage here to trace. Press n or p to find one."
    return
  }

  shortage = season.shortages[index]
  fall = shortage.fall else {
    @notice = "The stock wasn't falling before this shortage."
    return
  }

  if @window.cursor == fall.began == shortage.start {
    @notice = "The stock began falling in this very minute."
  } else if @window.cursor == fall.began {
    @window.jump_to(shortage.start)
    @traced = none
  } else {
    @window.frame(fall.began, shortage.start)
    @traced = index
  }
}

pub fn App.open_list(edit self, season: Season, listing: Listing) {
  if listing.size(season) == 0 {
    @notice = if listing is :flags and season.checked is some(checked) {
      "There are no flags after {clock.day_text(checked.day)}."
    } else {
      "There are no {listing.name}."
    }

    return
  }

  @page = :list(listing)
  @row = listing.row_near(season, @window.cursor)
}

// Closes the list, and shows its selected row on the chart, close enough to read.
pub fn App.go_to_listed(edit self, season: Season, listing: Listing) {
  @page = :chart
  @traced = none
  if listing is :flags { @chosen_flag = @row }
  minute = listing.time_of(season, @row)
  if listing is :days { return @window.show_day(minute) }
  @window.jump_to(minute)
  @window.zoom_to(min(@window.span, clock.day))
}
