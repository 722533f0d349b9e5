// Credits each block that's collected to the earliest request. Blocks are numbered in the order
// that they're wanted, and are credited in number order.
part proofs/queue

import ./cancellations { Cut, cut_in, later_cuts_before }
import ./clock { Minute }
import ./ledger { Ledger, Totals, logged, owed, unrequested }

// `ahead` is how many blocks are credited before this order's. It never changes, which is how
// what's left of an order keeps its place.
pub type Order {
  // The position of its request among the ledger's entries.
  pub readonly row: Size,
  pub readonly time: Minute,
  pub readonly crew: Text,
  pub readonly blocks: u32,
  // The blocks that are never canceled. The others have no number, so they're never credited.
  pub readonly kept: u32,
  pub readonly ahead: Int,
  // When its wait ended, or none if the logs end first.
  pub readonly ended: Minute?,
}
  claim @blocks > 0 and @kept <= @blocks and @ahead >= 0

// The order has all that it will get once this many blocks have been collected in all.
pub fn Order.end(self) -> Int { @ahead + @kept }

// The order's blocks that will be canceled after this minute.
pub spec fn Order.to_be_canceled(self, books: Ledger, minute: Int) -> Int {
  books.cuts.sum(cut => if cut.request == @row and cut.time > minute { cut.blocks } else { 0 })
}

pub spec fn Order.to_be_collected(self, books: Ledger, minute: Int) -> Int {
  min(max(@ahead + @kept - logged(books.entries, :collected, minute), 0), @kept)
}

// The blocks that the order is still owed, by the end of a minute.
pub spec fn Order.still_needs(self, books: Ledger, minute: Int) -> Int {
  @to_be_collected(books, minute) + @to_be_canceled(books, minute)
}

// The same for this order and all those ahead of it, once it has been placed.
pub spec fn Order.needs_with_those_ahead(self, books: Ledger, minute: Int) -> Int {
  max(@ahead + @kept - logged(books.entries, :collected, minute), 0)
    + later_cuts_before(books.cuts, @row + 1, minute)
}

pub fn Order.received(self, totals: Totals) -> Int { (totals.collected - @ahead).clamp(0, @kept) }

pub fn Order.received_by(self, books: Ledger, minute: Minute) -> Int {
  claim result == @kept - @to_be_collected(books, minute)

  @received(books.at(minute))
}

pub spec fn Order.has_canceled(self, books: Ledger, minute: Int) -> Int {
  books.cuts.sum(cut => if cut.request == @row and cut.time <= minute { cut.blocks } else { 0 })
}

pub fn Order.canceled_by(self, books: Ledger, minute: Minute) -> Int {
  claim result == @has_canceled(books, minute)

  books.cuts.sum(cut => if cut.request == @row and cut.time <= minute {
    Int(cut.blocks)
  } else {
    0
  })
}

pub fn Order.has_ended(self, minute: Minute) -> Bool { @ended is some(time) and time <= minute }

// Whether the order is its row's request, and its wait ends just when it's owed nothing more.
pub spec fn Order.is_from(self, books: Ledger) -> Bool {
  @row < books.entries.size
    and books.entries[@row].kind is :requested
    and books.entries[@row].time == @time
    and books.entries[@row].blocks == @blocks
    and @kept == @blocks - cut_in(books.cuts, @row)
    and @ends_when_settled(books)
}

pub spec fn Order.ends_when_settled(self, books: Ledger) -> Bool {
  opaque

  every minute: Minute { (@still_needs(books, minute) == 0) == @has_ended(minute) }
}

// When this many blocks had been collected in all, or none if the logs end first.
fn collected_at(books: Ledger, blocks: Int) -> Minute? {
  proved require blocks > 0
  claim every minute: Minute {
    (logged(books.entries, :collected, minute) >= blocks)
      == (result is some(time) and time <= minute)
  }

  count = books.steps.partition_point(step => step.totals.collected < blocks)
  prove every minute: Minute {
    (logged(books.entries, :collected, minute) >= blocks)
      == (count < books.steps.size and books.steps[count].time <= minute)
  } by {
    collections_reach(books, blocks, count, minute)
  }

  books.steps.get(count)?.time
}

spec fn is_in_order(orders: [Order]) -> Bool {
  every j in 0..orders.size {
    every i in 0..j {
      orders[i].row < orders[j].row
        and orders[i].time <= orders[j].time
        and orders[i].ahead + orders[i].kept <= orders[j].ahead
    }
  }
}

// The end of the wait of the order at this place in the queue.
pub data Ending { time: Minute, place: Size }

// Each wait that has ended is there once, in time order.
pub spec fn are_endings(endings: [Ending], orders: [Order]) -> Bool {
  every j, ending in endings {
    orders.get(ending.place)?.ended == ending.time
      and every i in 0..j { endings[i].time <= ending.time }
  }
    and every place, order in orders {
      order.ended is none or any ending in endings { ending.place == place }
    }
    and count_each_once(endings, orders)
}

pub spec fn ended_before(endings: [Ending], end: Int, minute: Int) -> Int {
  endings.count(ending => ending.place < end and ending.time <= minute)
}

pub spec fn count_each_once(endings: [Ending], orders: [Order]) -> Bool {
  opaque

  every minute: Minute {
    every end in 0..=orders.size {
      ended_before(endings, end, minute) == orders[..end].count(order => order.has_ended(minute))
    }
  }
}

// For each order, a time by which it and all those ahead of it have ended. The list stops at the
// first order that's still open when the logs end.
spec fn are_cleared(times: [Minute], orders: [Order]) -> Bool {
  times.size <= orders.size and every j, time in times {
    every i in 0..=j { orders[i].has_ended(time) }
  }
}

pub type Queue {
  pub readonly orders: List<Order>,
  pub readonly endings: List<Ending>,
  cleared: List<Minute>,
}
  claim is_in_order(@orders) and are_endings(@endings, @orders) and are_cleared(@cleared, @orders)

spec fn kept_in(orders: [Order]) -> Int { orders.sum(order => Int(order.kept)) }

// Every request for some ice has a place, in the order of the rows. Ahead of it are just the blocks
// that the earlier orders keep, and those that had been collected with no request before its
// minute.
pub spec fn Queue.is_from(self, books: Ledger) -> Bool {
  opaque

  @orders.map(order => (order.time, order.blocks, order.crew))
      == books.entries
        .filter(entry => entry.kind is :requested and entry.blocks > 0)
        .map(entry => (entry.time, entry.blocks, entry.crew))
    and every i, order in @orders {
      order.ahead == kept_in(@orders[..i]) + unrequested(books.entries, books.cuts, order.time - 1)
    }
    and every order in @orders { order.is_from(books) }
    and every cut in books.cuts {
      any order in @orders { order.row == cut.request }
    }
}

pub fn Queue.new(books: Ledger) -> Queue {
  claim result.is_from(books)

  last_cuts = last_cut_times(books.cuts)
  var orders = List<Order>(), kept_so_far = 0
  for index, entry in books.entries {
    invariant kept_so_far == kept_in(orders)
    invariant every order in orders { order.row < index and order.is_from(books) }
    invariant every cut in books.cuts {
      cut.request >= index or any order in orders { order.row == cut.request }
    }

    invariant index == books.entries.size or every order in orders {
      order.time <= books.entries[index].time
        and order.ahead + order.kept
          <= kept_so_far + unrequested(books.entries, books.cuts, books.entries[index].time - 1)
    }

    proof if index + 1 < books.entries.size {
      unrequested_grows(books, entry.time - 1, books.entries[index + 1].time - 1)
    }

    if entry.kind is not :requested or entry.blocks == 0 { continue }

    // The queue also moves on when blocks are collected with no request.
    ahead = kept_so_far + books.at(entry.time - 1).unrequested
    order = order_for(books, index, ahead, last_cuts)
    kept_so_far += order.kept
    orders.push(order)
  }

  Queue { endings: endings_of(orders), cleared: clearing_times(orders), orders }
}

spec fn are_last_cuts(times: Map<Size, Minute>, cuts: [Cut]) -> Bool {
  every cut in cuts { times.get(cut.request) is some(time) and cut.time <= time }
    and every request, time in times {
      any cut in cuts { cut.request == request and cut.time == time }
    }
}

// When each request was last cut, by its row.
fn last_cut_times(cuts: [Cut]) -> Map<Size, Minute> {
  proved require cancellations.is_in_time_order(cuts)
  claim are_last_cuts(result, cuts)

  var times = Map<Size, Minute>()
  for cut in cuts { times[cut.request] = cut.time }

  times
}

fn order_for(books: Ledger, row: Size, ahead: Int, last_cuts: Map<Size, Minute>) -> Order {
  proved require row < books.entries.size and ahead >= 0 and are_last_cuts(last_cuts, books.cuts)
  proved require books.entries[row].kind is :requested and books.entries[row].blocks > 0
  claim result.is_from(books)
  claim result.row == row and result.ahead == ahead and result.crew == books.entries[row].crew

  entry = books.entries[row]
  kept = entry.blocks - books.cut_by_row[row]

  // A wait ends with its last block that's credited or canceled.
  last_cut = last_cuts.get(row)
  ended = if kept == 0 {
    last_cut
  } else {
    collected_at(books, ahead + kept).map(filled => max(filled, last_cut else filled))
  }

  order = Order {
    row,
    time: entry.time,
    crew: entry.crew,
    blocks: entry.blocks,
    kept,
    ahead,
    ended,
  }

  prove every minute: Minute {
    (order.still_needs(books, minute) == 0) == order.has_ended(minute)
  } by {
    cuts_are_over(books, order, minute)
    order_is_split(books, order, entry.time - 1)
    cuts_are_over(books, order, entry.time - 1)
  }

  order
}

fn clearing_times(orders: [Order]) -> List<Minute> {
  claim are_cleared(result, orders)

  var times = List<Minute>()
  for order in orders {
    ended = order.ended else break
    times.push(max(ended, times.last() else ended))
  }

  times
}

// Waits that end in the same minute stay in the order of the queue.
fn endings_of(orders: [Order]) -> List<Ending> {
  claim are_endings(result, orders)

  var endings = List<Ending>()
  for place, order in orders {
    invariant every ending in endings {
      ending.place < place and orders[ending.place].ended == ending.time
    }

    invariant every i in 0..place {
      orders[i].ended is none or any ending in endings { ending.place == i }
    }

    invariant every minute: Minute {
      every end in 0..=orders.size {
        ended_before(endings, end, minute)
          == orders[..min(end, place)].count(each => each.has_ended(minute))
      }
    }

    if order.ended is some(time) { endings.push(Ending { time, place }) }
  }

  endings.sort_by_int(ending => ending.time)
  endings
}

// How many orders have had all that they keep, by the time this many blocks are collected.
pub fn Queue.filled_by(self, collected: Int) -> Size {
  claim result <= @orders.size
  claim every i in 0..@orders.size {
    (@orders[i].ahead + @orders[i].kept <= collected) == (i < result)
  }

  count = @orders.partition_point(order => order.end() <= collected)

  // The orders' ends only rise, so the two on either side of `count` settle all the rest.
  prove count == 0 or @orders[count - 1].ahead + @orders[count - 1].kept <= collected
  prove count == @orders.size or @orders[count].ahead + @orders[count].kept > collected
  count
}

// Whether just the first `count` orders have been placed by the end of this minute.
pub spec fn Queue.is_placed(self, count: Int, minute: Int) -> Bool {
  0 <= count <= @orders.size
    and every i in 0..@orders.size { (@orders[i].time <= minute) == (i < count) }
}

pub fn Queue.placed_by(self, minute: Minute) -> Size {
  claim @is_placed(result, minute)

  @orders.partition_point(order => order.time <= minute)
}

// The place of the order that a cut is from.
pub fn Queue.place_of(self, books: Ledger, cut: Cut) -> Size {
  proved require @is_from(books) and books.cuts.has(cut)
  claim result < @orders.size
    and every i, order in @orders { (order.row == cut.request) == (i == result) }

  @orders.partition_point(order => order.row < cut.request)
}

// How many waits have ended by the end of this minute.
pub fn Queue.ended_by(self, minute: Minute) -> Size {
  claim result <= @endings.size
  claim every i in 0..@endings.size { (@endings[i].time <= minute) == (i < result) }

  @endings.partition_point(ending => ending.time <= minute)
}

// Whether the order has been placed, and is still owed some blocks.
pub spec fn Order.is_waiting(self, books: Ledger, minute: Int) -> Bool {
  @time <= minute and @still_needs(books, minute) > 0
}

pub fn Queue.waiting_count(self, books: Ledger, minute: Minute) -> Int {
  proved require @is_from(books)
  claim result == @orders.count(order => order.is_waiting(books, minute))

  proof count_all_waiting(self, books, minute, @placed_by(minute), @ended_by(minute))
  @placed_by(minute) - @ended_by(minute)
}

// The places before `end` whose orders are waiting.
pub spec fn waiting_before(queue: Queue, books: Ledger, minute: Int, end: Int) -> [Int] {
  range_list(0, end)
    .filter(place => queue.orders.get(place) is some(order) and order.is_waiting(books, minute))
}

// The places of the first `most` orders that are waiting.
pub fn Queue.waiting_at(self, books: Ledger, minute: Minute, most: Size) -> List<Size> {
  proved require @is_from(books)
  claim result == waiting_before(self, books, minute, @orders.size).first_items(most)

  front = @cleared.partition_point(time => time <= minute)
  placed = @placed_by(minute)
  proof ended_were_placed(self, books, minute)
  prove front == 0 or @cleared[front - 1] <= minute
  prove every i in 0..front { @orders[i].has_ended(minute) }
  prove front <= placed
  proof none_waiting(self, books, minute, 0, front)
  proof none_waiting(self, books, minute, placed, @orders.size)
  var places = List<Size>()
  for place in front..placed {
    invariant places.size <= most
    invariant places == waiting_before(self, books, minute, place)

    proof waiting_grows(self, books, minute, place, @orders.size)
    if places.size == most { break }
    if not @orders[place].has_ended(minute) { places.push(place) }
  }

  places
}

// No order is credited with a block that was collected before its crew asked.
pub proof fn nothing_comes_early(queue: Queue, books: Ledger, index: Size, minute: Int) {
  require queue.is_from(books)
  require index < queue.orders.size and minute < queue.orders[index].time
  claim logged(books.entries, :collected, minute) <= queue.orders[index].ahead

  spec time = queue.orders[index].time
  spec count = queue.orders.partition_point(order => order.time <= time - 1)
  requests_are_placed(queue, books, time - 1, count)
}

// The queue has no gaps: what the crews in it still need adds up to what the rows say is owed.
pub proof fn queue_needs_what_is_owed(queue: Queue, books: Ledger, minute: Int) {
  require queue.is_from(books)
  claim owed(books.entries, books.cuts, minute) == queue.orders.sum(order => {
    if order.time <= minute { order.still_needs(books, minute) } else { 0 }
  })

  spec count = queue.orders.partition_point(order => order.time <= minute)
  placed_orders_need_what_is_owed(queue, books, minute, count)
}

// At every minute, each block of an order is exactly one of credited, canceled or still owed.
pub proof fn every_block_is_counted_once(queue: Queue, books: Ledger, place: Size, minute: Minute) {
  require queue.is_from(books) and place < queue.orders.size

  spec order = queue.orders[place]
  claim order.received_by(books, minute)
      + order.canceled_by(books, minute)
      + order.still_needs(books, minute)
    == order.blocks
  claim order.received_by(books, minute) >= 0
    and order.canceled_by(books, minute) >= 0
    and order.still_needs(books, minute) >= 0

  order_is_split(books, order, minute)
}

// A crew is never credited with blocks that it cancels, however much later it does so.
pub proof fn canceled_blocks_are_never_credited(
  queue: Queue,
  books: Ledger,
  place: Size,
  minute: Minute,
  later: Minute,
) {
  require queue.is_from(books) and place < queue.orders.size

  spec order = queue.orders[place]
  claim order.received_by(books, minute) <= order.blocks - order.canceled_by(books, later)

  order_is_split(books, order, later)
}

// No order gets a block until every earlier one has all the blocks that it doesn't cancel.
pub proof fn nobody_jumps_the_queue(queue: Queue, earlier: Size, later: Size, totals: Totals) {
  require earlier < later < queue.orders.size
  claim if queue.orders[later].received(totals) > 0 {
    queue.orders[earlier].received(totals) == queue.orders[earlier].kept
  }
}
