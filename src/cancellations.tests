import ./helpers { LongLog, canceled, collected, long_entries, requested }
import ./ledger { Ledger }
import ./model

// Each cut's minute, the minute of the request that it's from, and its blocks.
fn cuts_of(entries: [Entry]) -> List<(Int, Int, Int)> {
  Ledger.new(copy entries).cuts.map(cut => (cut.time, cut.asked, Int(cut.blocks)))
}

test "a cancellation takes from its crew's latest request, and then from earlier ones" {
  asked = [requested(1, 6, "Ɛsi"), requested(2, 4, "ɛSI"), requested(3, 9, "Kofi"), requested(4, 9)]
  expect cuts_of(asked + [canceled(5, 5, "ƐSI"), canceled(6, 8, "Ɛsi"), canceled(7, 2)])
    == [(5, 2, 4), (5, 1, 1), (6, 1, 5), (7, 4, 2)]
}

test "a crew's collections use up its own earliest requests, whoever was credited" {
  asked = [requested(0, 9, "Kofi"), requested(1, 6, "Ama"), requested(2, 4, "Ama")]
  expect cuts_of(asked + [collected(3, 7, "Ama"), canceled(4, 9, "Ama"), canceled(4, 9, "Kofi")])
    == [(4, 2, 3), (4, 0, 9)]
}

test "neither a collection nor a cancellation reaches a request of a later minute" {
  expect cuts_of([collected(0, 5), canceled(0, 5), requested(1, 5), canceled(2, 9)]) == [(2, 1, 5)]
}

test "a cancellation comes after its minute's requests and collections, however they're written" {
  expect cuts_of([canceled(1, 9), collected(1, 2), requested(1, 5)]) == [(1, 1, 3)]
}

test "each request loses the blocks that the model takes from it" (rows: LongLog) {
  entries = long_entries(rows)
  books = Ledger.new(entries)
  blocks = books.cuts.flat_map(cut => {
    List.filled(cut.blocks, (books.entries[cut.row], books.entries[cut.request]))
  })

  expect blocks == model.given_up(entries).map(block => (block.row, block.request))
}
