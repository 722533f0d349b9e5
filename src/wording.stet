// How orders and flags are worded, in both the readout and the lists.
import ./blame
import ./clock { Minute, length_text, moment_text }
import ./flags { Problem }
import ./log { Entry }
import ./queue { Order }
import ./season { Season }

pub table OrderColumn | title: Str {
  asked               | "Asked"
  blocks              | "Blocks"
  canceled            | "Canceled"
  waited              | "Waited"
  ice_short           | "Ice short"
  ice_there           | "Ice there"
}

// The figures that follow a crew's name.
pub fn order_columns(season: Season) -> List<OrderColumn> {
  OrderColumn.all.filter(column => column is not :canceled or season.has_cancellations)
}

// The order at this place in the queue, as it stood at this minute.
pub fn order_cells(season: Season, place: Size, minute: Minute) -> List<Text> {
  books = season.history.books
  order = season.history.queue.orders[place]
  wait = blame.wait_at(season.history, place, minute)
  order_columns(season).map(column => match column {
    :asked => moment_text(order.time)
    :blocks => "{order.received_by(books, minute)}/{order.blocks}"
    :canceled => "{order.canceled_by(books, minute)}"
    :waited => length_text(wait.minutes())
    :ice_short => length_text(wait.short)
    :ice_there => length_text(wait.ice_there)
  })
}

pub fn crew_name(order: Order) -> Text {
  if order.crew.is_empty() { "(no name)" } else { order.crew }
}

pub fn problem_text(problem: Problem, entry: Entry) -> Text {
  match problem {
    :negative_stock(lowest, some(until)) => "Stock is {lowest} at worst, until {moment_text(until)}"
    :negative_stock(lowest, none) => "Stock is {lowest} at worst, and never recovers"
    :unrequested(blocks) => "No request for {blocks.with_noun("block", "blocks")} collected"
    :no_order(blocks) => "No order for {blocks.with_noun("canceled block", "canceled blocks")}"
    :out_of_turn(credited_to) => "Collected by {entry.crew}, credited to {credited_to}"
    :long_wait(limit, _) => {
      figure = if limit is :ice_there { "Ice there" } else { "Waited" }
      "{figure} {limit.hours}h or more. Did a crew leave?"
    }
    :repeats(rows) => "{rows.with_noun("row repeats", "rows repeat")} an earlier file"
  }
}
