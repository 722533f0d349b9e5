// What the screen should say about the slow model's house, with one space between cells.
import ./clock { length_text, moment_text }
import ./log { Entry }
import ./model { Crew, House, Shortage }

pub fn headline(house: House, minute: Int) -> Text {
  stock = house.counts.stock
  var text = "{moment_text(minute)} Stock {stock.with_commas()}"
  if stock < 0 { text.add(" is impossible") }
  if house.ice.first() is some(made_at) { text.add(" Oldest ice {length_text(minute - made_at)}") }
  longest =
    house.line.map(crew => crew.short + crew.ice_there).max() else return "{text} Nobody waiting"
  "{text} {house.line.size} waiting, up to {length_text(longest)}"
}

pub fn balance(house: House) -> Text {
  counts = house.counts
  "{counts.made} made = {counts.collected} collected + {counts.discarded} discarded + {counts.stock} in stock"
}

pub fn order_headings(house: House) -> Text {
  "Crew Asked Blocks {if house.has_canceled_row { "Canceled " } else { "" }}Waited Ice short Ice there"
}

pub fn order(house: House, crew: Crew) -> Text {
  name = if crew.name == "" { "(no name)" } else { crew.name }
  "{name} {moment_text(crew.asked_at)} {crew.blocks - crew.needs - crew.canceled}/{crew.blocks}"
    + (if house.has_canceled_row { " {crew.canceled}" } else { "" })
    + " {length_text(crew.short + crew.ice_there)} {length_text(crew.short)} {length_text(crew.ice_there)}"
}

pub data Flag { row: Entry, problem: Text }

pub fn Flag.in_readout(self) -> Text { "{@problem} ({@row.file}, line {@row.line})" }

pub fn Flag.in_list(self) -> Text {
  "{moment_text(@row.time)} {@row.line} {@problem} ({@row.file})"
}

// The negative stocks come first.
pub fn flags(house: House) -> List<Flag> {
  var found = house.overdrafts.map(each => {
    ending = if each.until is some(until) {
      "until {moment_text(until)}"
    } else {
      "and never recovers"
    }

    (each.row, "Stock is {each.lowest} at worst, {ending}")
  })

  for (row, remark) in house.remarks() {
    problem = match remark {
      :unrequested(blocks) => "No request for {blocks.with_noun("block", "blocks")} collected"
      :no_order(1) => "No order for 1 canceled block"
      :no_order(blocks) => "No order for {blocks} canceled blocks"
      :out_of_turn(name) => "Collected by {row.crew}, credited to {name}"
      :eight_hours_with_ice => "Ice there 8h or more. Did a crew leave?"
      :sixteen_hours => "Waited 16h or more. Did a crew leave?"
      :repeats(1) => "1 row repeats an earlier file"
      :repeats(rows) => "{rows} rows repeat an earlier file"
    }

    found.push((row, problem))
  }

  found.map(((row, problem)) => Flag { row, problem })
}

// The readout's two lines on one of the shortages.
pub fn explanation(shortages: [Shortage], index: Int) -> List<Text> {
  each = shortages[index]
  name = if each.is_doubtful { "Doubtful shortage" } else { "Shortage" }
  length = each.finish.map(finish => "for {length_text(finish - each.start)}") else "and not over"
  cause = each.fall.map(fall => {
    "Falling since {moment_text(fall.began)} from {fall.from_stock}:"
      + " +{fall.made} made -{fall.collected} collected -{fall.discarded} discarded"
  })

  [
    "{name} {index + 1} of {shortages.size}: {moment_text(each.start)} {length},"
      + " up to {each.most_lacking.with_noun("block", "blocks")} short",
    cause else "The stock wasn't falling. The orders were more than it held.",
  ]
}

// The list of days, and its line of totals.
pub fn days(house: House) -> List<Text> {
  rows = house.days.map(each => each.figures())
  totals = List.filled_by(7, column => rows.sum(row => row[column]))
  house.days.map(each => day_row(clock.day_text(each.start), each.figures()))
    + [day_row("All", totals)]
}

fn day_row(name: Str, figures: [Int]) -> Text {
  counts = figures[..5].map(blocks => blocks.with_commas()).join(" ")
  "{name} {counts} {length_text(figures[5])} {length_text(figures[6])}"
}

// A row of the list of shortages.
pub fn shortage(each: Shortage) -> Text {
  length = each.finish.map(finish => length_text(finish - each.start)) else "not over"
  cause = each.fall.map(fall => "{moment_text(fall.began)} {fall.from_stock}") else "no fall"
  "{moment_text(each.start)} {length} {each.most_lacking} {length_text(each.crew_minutes)} {cause}"
    + if each.is_doubtful { " doubtful" } else { "" }
}
