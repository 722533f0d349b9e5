import ./curves { Pair }
import ./days { Figure }
import ./helpers { LongLog, august, canceled, collected, long_entries, monday_at, requested }
import ./ledger { Ledger }
import ./model
import ./screens { Screen }
import ./season { Season }

// Each cut's minute, the minute of the request that it's from, and its blocks.
fn cuts_of(entries: [Entry]) -> List<(Int, Int, Int)> {
  Ledger.new(copy entries).cuts.map(cut => (cut.time, cut.asked, Int(cut.blocks)))
}

test "a cancellation takes from its crew's latest request, and then from earlier ones" {
  asked = [requested(1, 6, "Ɛsi"), requested(2, 4, "ɛSI"), requested(3, 9, "Kofi"), requested(4, 9)]
  expect cuts_of(asked + [canceled(5, 5, "ƐSI"), canceled(6, 8, "Ɛsi"), canceled(7, 2)])
    == [(5, 2, 4), (5, 1, 1), (6, 1, 5), (7, 4, 2)]
}

test "a crew's collections use up its own earliest requests, whoever was credited" {
  asked = [requested(0, 9, "Kofi"), requested(1, 6, "Ama"), requested(2, 4, "Ama")]
  expect cuts_of(asked + [collected(3, 7, "Ama"), canceled(4, 9, "Ama"), canceled(4, 9, "Kofi")])
    == [(4, 2, 3), (4, 0, 9)]
}

test "neither a collection nor a cancellation reaches a request of a later minute" {
  expect cuts_of([collected(0, 5), canceled(0, 5), requested(1, 5), canceled(2, 9)]) == [(2, 1, 5)]
}

test "a cancellation comes after its minute's requests and collections, however they're written" {
  expect cuts_of([canceled(1, 9), collected(1, 2), requested(1, 5)]) == [(1, 1, 3)]
}

test "each request loses the blocks that the model takes from it" (rows: LongLog) {
  entries = long_entries(rows)
  books = Ledger.new(entries)
  blocks = books.cuts.flat_map(cut => {
    List.filled(cut.blocks, (books.entries[cut.row], books.entries[cut.request]))
  })

  expect blocks == model.given_up(entries).map(block => (block.row, block.request))
}

// At this size, the chart has room for its labels.
const roomy = (80, 30)

fn Season.canceled_and_lost(self, index: Size = 0) -> (Int, Int) {
  (Figure.canceled.on_day(self, index), Figure.lost.on_day(self, index))
}

test "a crew that cancels the rest of its order doesn't spoil the next days' waits" {
  season = august([
    "02:00,made,50,",
    "05:00,requested,10,",
    "05:10,collected,8,",
    "05:10,cancelled,2,",
    "04 05:00,requested,10,",
    "04 05:10,collected,10,",
    "05 05:00,requested,10,",
    "05 05:10,collected,10,",
  ])

  screen = Screen(season)
  expect screen.listed("o") == [
    "(no name) Mon 3 Aug 05:00 8/10 2 10m 0m 10m",
    "(no name) Tue 4 Aug 05:00 10/10 0 10m 0m 10m",
    "(no name) Wed 5 Aug 05:00 10/10 0 10m 0m 10m",
  ]
  expect season.flags.is_empty()
  expect season.canceled_and_lost() == (2, 0)
}

test "a crew that gives up keeps its wait and its shortage, and holds up the crew behind" {
  season = august([
    "02:00,made,10,",
    "04:00,requested,30,Ama",
    "04:30,requested,10,Kofi",
    "06:00,canceled,30,Ama",
    "06:15,collected,10,Kofi",
  ])

  screen = Screen(season, roomy)
  expect screen.listed("o") == [
    "Ama Mon 3 Aug 04:00 0/30 30 2h 00m 2h 00m 0m",
    "Kofi Mon 3 Aug 04:30 10/10 0 1h 45m 1h 30m 15m",
  ]
  expect screen.listed("s") == ["Mon 3 Aug 04:00 2h 00m 30 3h 30m no fall"]
  expect screen.at(monday_at("05:59")).after("\t").contains(" 40 owed")
  expect screen.at(monday_at("06:00")).after("\t").contains(" 10 owed")
  expect Pair.boats.waiting_since(season, monday_at("05:59")) == monday_at("04:00")
  expect Pair.boats.waiting_since(season, monday_at("06:00")) == monday_at("04:30")
  expect season.flags.is_empty()
  expect season.canceled_and_lost() == (30, 30)
}

test "a collection passes over blocks that are canceled later" {
  season = august([
    "02:00,made,40,",
    "05:00,requested,10,Ama",
    "05:10,requested,10,Kofi",
    "05:20,collected,10,Kofi",
    "06:00,canceled,10,AMA",
  ])

  screen = Screen(season, roomy)
  expect screen.listed("o")
    == ["Ama Mon 3 Aug 05:00 0/10 10 1h 00m 0m 1h 00m", "Kofi Mon 3 Aug 05:10 10/10 0 10m 0m 10m"]

  shown = screen.at(monday_at("05:30")).after("\t")
  expect shown.contains("1 waiting, up to 30m") and shown.contains(" 10 owed")
  expect shown.contains("Ama Mon 3 Aug 05:00 0/10 0 30m 0m 30m")
  expect shown.contains("requested ⠒⠒ collected or canceled")
  expect season.flags.is_empty()
  expect season.canceled_and_lost() == (10, 0)
}

test "a crew that cancels part of its order waits on for the rest" {
  season = august([
    "02:00,made,10,",
    "04:00,requested,30,Ama",
    "04:10,collected,10,Ama",
    "04:30,requested,10,Kofi",
    "05:00,canceled,12,Ama",
    "06:00,made,10,",
    "06:30,collected,8,Ama",
    "07:00,made,10,",
    "07:10,collected,10,Kofi",
  ])

  screen = Screen(season)
  expect screen.listed("o") == [
    "Ama Mon 3 Aug 04:00 18/30 12 2h 30m 2h 00m 30m",
    "Kofi Mon 3 Aug 04:30 10/10 0 2h 40m 2h 30m 10m",
  ]
  expect season.flags.is_empty()
  expect season.canceled_and_lost() == (12, 12)
}

test "a crew that asks and gives up in one minute has an order, and causes no shortage" {
  season = august([
    "02:00,made,5,",
    "05:00,canceled,20,Yaw",
    "05:00,requested,20,Yaw",
    "06:00,requested,4,Esi",
    "06:00,canceled,4,Esi",
  ])

  screen = Screen(season)
  expect screen.listed("o")
    == ["Yaw Mon 3 Aug 05:00 0/20 20 0m 0m 0m", "Esi Mon 3 Aug 06:00 0/4 4 0m 0m 0m"]
  expect season.shortages.is_empty() and season.flags.is_empty()
  expect season.canceled_and_lost() == (24, 20)
}

test "a cancellation takes the latest request first, and any excess is only flagged" {
  season = august([
    "02:00,made,30,",
    "04:00,requested,10,Ama",
    "04:10,collected,10,Ama",
    "04 05:00,requested,6,Ama",
    "04 05:05,requested,4,Ama",
    "04 05:30,canceled,5,Ama",
    "04 06:00,canceled,8,Ama",
    "04 06:00,canceled,1,Kofi",
  ])

  screen = Screen(season)
  expect screen.listed("o") == [
    "Ama Mon 3 Aug 04:00 10/10 0 10m 0m 10m",
    "Ama Tue 4 Aug 05:00 0/6 6 1h 00m 0m 1h 00m",
    "Ama Tue 4 Aug 05:05 0/4 4 25m 0m 25m",
  ]
  expect screen.listed("f") == [
    "Tue 4 Aug 06:00 8 No order for 3 canceled blocks (log.csv)",
    "Tue 4 Aug 06:00 9 No order for 1 canceled block (log.csv)",
  ]
  expect season.canceled_and_lost(1) == (10, 0)
}

test "the screens speak of cancellations just when the logs have such a row" {
  without = Screen(august(["05:00,requested,4,Ama"]), roomy).at(monday_at("05:00")).after("\t")
  expect not without.lower_ascii().contains("canceled")

  with_one = Screen(august(["05:00,requested,4,Ama", "06:00,canceled,0,"]), roomy)
    .at(monday_at("05:00"))
    .after("\t")
  expect with_one.contains("Blocks Canceled Waited") and with_one.contains("collected or canceled")
}
