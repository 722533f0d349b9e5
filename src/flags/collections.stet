// Flags the collections that weren't credited to the crew that took the ice.
import unicode
import ../flags { Flag }
import ../history { History }
import ../ledger { Ledger }
import ../log { Entry }
import ../queue { Queue }

// The part of a collection that goes to one order.
data Credit { crew: Str, blocks: Int }

// `row` is the position of `entry` in the ledger.
data Collection { row: Size, entry: read Entry, credits: List<Credit> }

// The blocks that went to no order.
fn Collection.unrequested(self) -> Int { @entry.blocks - @credits.sum(credit => credit.blocks) }

// Most collections are credited in full to their own crew. Those have no flag, and excuse none.
fn Collection.is_usual(self) -> Bool {
  @unrequested() == 0 and @credits.all(credit => credit.crew == @entry.crew)
}

pub fn find(history: History) -> List<Flag> {
  claim flags.are_dated(result, history.books)
  claim every flag in result { flag.problem is :unrequested(_) | :out_of_turn(_) }

  History { books, queue, .. } = history
  var found = List<Flag>(), unusual = List<Collection>(), collected = 0
  for row, entry in books.entries {
    if entry.kind is :collected and entry.blocks > 0 {
      collection = Collection { row, entry, credits: credits_for(queue, entry, collected) }
      collected += entry.blocks
      if not collection.is_usual() { unusual.push(collection) }
    }

    // A minute's rows take effect together, so they're judged at its end.
    if not unusual.is_empty() and books.entries.get(row + 1)?.time != entry.time {
      found += with_no_request(books, unusual)
      found += out_of_turn(books, unusual)
      unusual.clear()
    }
  }

  found
}

fn with_no_request(books: Ledger, collections: [Collection]) -> List<Flag> {
  claim flags.are_dated(result, books)
  claim every flag in result { flag.problem is :unrequested(_) }

  collections.filter_map(each => {
    blocks = each.unrequested()
    if blocks > 0 { Flag.new(books, each.row, :unrequested(blocks)) } else { none }
  })
}

// A crew that came out even over the whole minute wasn't out of turn.
fn out_of_turn(books: Ledger, in_one_minute: [Collection]) -> List<Flag> {
  claim flags.are_dated(result, books)
  claim every flag in result { flag.problem is :out_of_turn(_) }

  net = net_by_crew(in_one_minute)
  in_one_minute.filter_map(each => {
    crew = each.entry.crew
    other = try each.credits.first_where(credit => are_different_crews(credit.crew, crew))
    if net[unicode.name_key(crew)] >= 0 { return none }
    Flag.new(books, each.row, :out_of_turn(other.crew))
  })
}

// The blocks that each crew is credited with, less those that it collected.
fn net_by_crew(collections: [Collection]) -> Map<Text, Int> {
  var net = Map<Text, Int>()
  for each in collections {
    net.get_or_insert(unicode.name_key(each.entry.crew), 0) -= each.entry.blocks
    for credit in each.credits {
      net.get_or_insert(unicode.name_key(credit.crew), 0) += credit.blocks
    }
  }

  net
}

// `before` is how many blocks were collected ahead of this row's.
fn credits_for(queue: Queue, entry: Entry, before: Int) -> List<Credit> {
  after = before + entry.blocks
  served = queue.orders[
    queue.filled_by(before)..queue.orders.partition_point(order => order.ahead < after)
  ]
  served
    .map(order => Credit {
      crew: order.crew,
      blocks: min(order.end(), after) - max(order.ahead, before),
    })
    .filter(credit => credit.blocks > 0)
}

fn are_different_crews(a: Str, b: Str) -> Bool {
  a != b and not a.is_empty() and not b.is_empty() and unicode.name_key(a) != unicode.name_key(b)
}
