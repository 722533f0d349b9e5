// Matches the oldest ice to the earliest request. Blocks are numbered in the order that they're
// made, and again in the order that they're wanted, and each kind leaves in number order.
import ./clock { Minute }
import ./ledger { Ledger, Totals, logged }
import ./log { Entry }

// `ahead` is how many blocks were wanted before this order's. It never changes, which is how a
// partly filled order keeps its place.
pub data Order { time: Minute, crew: Text, blocks: u32, ahead: Int }

// The order is filled once this many blocks have been collected in all.
pub fn Order.end(self) -> Int { @ahead + @blocks }

pub fn Order.received(self, totals: Totals) -> Int { (totals.collected - @ahead).clamp(0, @blocks) }

pub fn Order.is_filled(self, totals: Totals) -> Bool { totals.collected >= @end() }

// Returns none if the logs end first.
pub fn Order.filled_at(self, books: Ledger) -> Minute? {
  books.steps.get(books.steps.partition_point(step => not @is_filled(step.totals)))?.time
}

spec fn is_in_line(orders: [Order]) -> Bool {
  every j in 0..orders.size {
    every i in 0..j {
      orders[i].time <= orders[j].time and orders[i].ahead + orders[i].blocks <= orders[j].ahead
    }
  }
}

pub type Queue { pub readonly orders: List<Order> }
  claim is_in_line(@orders)

fn is_order(entry: Entry) -> Bool { entry.kind is :requested and entry.blocks > 0 }

pub fn Queue.new(books: Ledger) -> Queue {
  // Every request for some ice has a place, in the ledger's order.
  claim result.orders.map(order => (order.time, order.blocks, order.crew))
    == books.entries
      .filter(entry => is_order(entry))
      .map(entry => (entry.time, entry.blocks, entry.crew))

  var orders = List<Order>(), end = 0
  for index, entry in books.entries {
    invariant every order in orders { order.ahead + order.blocks <= end }
    invariant index == books.entries.size
      or every order in orders { order.time <= books.entries[index].time }

    if not is_order(entry) { continue }

    // The line also moves on when blocks are collected with no request.
    ahead = max(end, books.at(entry.time - 1).collected)
    orders.push(Order { time: entry.time, crew: entry.crew, blocks: entry.blocks, ahead })
    end = ahead + entry.blocks
  }

  Queue { orders }
}

// No order gets a block until every earlier one is full.
pub proof fn nobody_jumps_the_queue(queue: Queue, earlier: Size, later: Size, totals: Totals) {
  require earlier < later < queue.orders.size
  claim if queue.orders[later].received(totals) > 0 {
    queue.orders[earlier].received(totals) == queue.orders[earlier].blocks
  }
}

// How many orders have been filled by the time this many blocks are collected.
pub fn Queue.filled_by(self, collected: Int) -> Size {
  claim result <= @orders.size
  claim every i in 0..@orders.size {
    (@orders[i].ahead + @orders[i].blocks <= collected) == (i < result)
  }

  @orders.partition_point(order => order.end() <= collected)
}

pub fn Queue.placed_by(self, minute: Minute) -> Size {
  claim result <= @orders.size
  claim every i in 0..@orders.size { (@orders[i].time <= minute) == (i < result) }

  @orders.partition_point(order => order.time <= minute)
}

// The orders that have been placed and not yet filled, earliest first.
pub fn Queue.waiting_at(self, books: Ledger, minute: Minute) -> [Order] {
  @orders[@filled_by(books.at(minute).collected)..@placed_by(minute)]
}

// When the oldest block in stock was made, or none if there's no ice. Discards use up the oldest
// blocks too.
pub fn oldest_ice(books: Ledger, minute: Minute) -> Minute? {
  claim (result is none) == (logged(books.entries, :made, minute) <= gone(books.entries, minute))

  // The blocks from before then have all gone, and the ones from that minute haven't.
  claim if result is some(made_at) {
    made_at <= minute
      and logged(books.entries, :made, made_at - 1) <= gone(books.entries, minute)
      and logged(books.entries, :made, made_at) > gone(books.entries, minute)
  }

  totals = books.at(minute)
  if totals.stock() <= 0 { return none }
  so_far = books.steps[..books.steps_by(minute)]
  so_far[so_far.partition_point(step => step.totals.made <= totals.taken())].time
}

spec fn gone(entries: [Entry], minute: Int) -> Int {
  logged(entries, :collected, minute) + logged(entries, :discarded, minute)
}
