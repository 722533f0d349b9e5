// Works out whose blocks each canceled row gives up. This goes by the names on the rows, and not by
// who was credited in the queue.
part proofs/cancellations

import unicode
import ./clock { Minute }
import ./log { Entry, Kind }

// Blocks that one canceled row takes from one request. `row` and `request` are the positions of
// those two among the entries, and `time` and `asked` are their minutes.
pub data Cut { row: Size, time: Minute, request: Size, asked: Minute, blocks: u32 }

// The blocks that a canceled row takes, or that a request loses.
pub spec fn cut_in(cuts: [Cut], row: Int) -> Int {
  cuts.sum(cut => if cut.row == row or cut.request == row { cut.blocks } else { 0 })
}

// The blocks that have been canceled by the end of a minute. An excess isn't among them.
pub spec fn blocks_canceled(cuts: [Cut], until: Int) -> Int {
  cuts.sum(cut => if cut.time <= until { cut.blocks } else { 0 })
}

// The blocks that have been requested by the end of a minute, and will be canceled in a later one.
pub spec fn to_be_canceled(cuts: [Cut], minute: Int) -> Int {
  cuts.sum(cut => if cut.asked <= minute < cut.time { cut.blocks } else { 0 })
}

// The blocks that will be canceled after this minute, of the requests before this row.
pub spec fn later_cuts_before(cuts: [Cut], row: Int, minute: Int) -> Int {
  cuts.sum(cut => if cut.request < row and cut.time > minute { cut.blocks } else { 0 })
}

// Whether the cut joins a canceled row to a request that had been made by then.
pub spec fn Cut.is_from(self, entries: [Entry]) -> Bool {
  @row < entries.size
    and @request < entries.size
    and entries[@row].kind is :canceled
    and entries[@request].kind is :requested
    and entries[@request].time == @asked <= @time == entries[@row].time
    and 0 < @blocks <= entries[@request].blocks
}

pub spec fn is_in_time_order(cuts: [Cut]) -> Bool {
  every j in 0..cuts.size {
    every i in 0..j { cuts[i].time <= cuts[j].time }
  }
}

pub spec fn are_from(cuts: [Cut], entries: [Entry]) -> Bool {
  // No row cancels more than it says, and no request loses more than it asked for.
  is_in_time_order(cuts)
    and every cut in cuts { cut.is_from(entries) }
    and every row, entry in entries { cut_in(cuts, row) <= entry.blocks }
}

// The order in which a minute's rows take effect on a crew's requests.
table turn(kind: Kind) -> Int {
  :requested          => 0
  :collected          => 1
  :canceled           => 2
  :made or :discarded => 3
}

pub fn find(entries: [Entry]) -> List<Cut> {
  claim are_from(result, entries)

  // A crew never loses blocks to another crew's cancellation.
  claim are_within_crews(result, entries)

  if not entries.any(entry => entry.kind is :canceled) { return [] }

  // `unmatched` has each row's blocks that haven't been paired with another row's.
  var cuts = List<Cut>(), unmatched = entries.map(entry => entry.blocks)
  var requests_by_crew = Map<Text, Deque<Size>>()
  rows = List
    .filled_by(entries.size, row => Size(row))
    .sorted_by(row => (entries[row].time, turn(entries[row].kind)))
  for at, row in rows {
    invariant are_matched(cuts, unmatched, entries) and are_within_crews(cuts, entries)
    invariant every crew, requests in requests_by_crew { are_by(requests, entries, crew) }
    invariant at == rows.size or every cut in cuts { cut.time <= entries[rows[at]].time }
    invariant at == rows.size or every _, requests in requests_by_crew {
      were_made_by(requests, entries, entries[rows[at]].time)
    }

    entry = entries[row]
    if entry.kind is :made | :discarded { continue }
    edit requests = requests_by_crew.get_or_insert(unicode.name_key(entry.crew), Deque())
    if entry.kind is :requested { requests.push_back(row) }
    if entry.kind is :collected { use_up_earliest(edit requests, edit unmatched, row) }
    if entry.kind is :canceled {
      cut_latest(edit cuts, edit requests, edit unmatched, entries, row)
    }
  }

  cuts
}

pub spec fn are_within_crews(cuts: [Cut], entries: [Entry]) -> Bool {
  every cut in cuts {
    cut.is_from(entries)
      and unicode.name_key(entries[cut.row].crew) == unicode.name_key(entries[cut.request].crew)
  }
}

fn use_up_earliest(edit requests: Deque<Size>, edit unmatched: List<u32>, row: Size) {
  claim unmatched.size == old unmatched.size
    and every i, blocks in unmatched { blocks <= (old unmatched)[i] }
  claim every request in requests { (old requests).has(request) }

  while unmatched[row] > 0 and requests.first() is some(request) {
    if pair_off(edit unmatched, row, request) == 0 { requests.pop_front() }
  }
}

fn cut_latest(
  edit cuts: List<Cut>,
  edit requests: Deque<Size>,
  edit unmatched: List<u32>,
  entries: [Entry],
  row: Size,
) {
  proved require row < entries.size and entries[row].kind is :canceled
  spec time = entries[row].time
  proved require are_matched(cuts, unmatched, entries) and were_made_by(requests, entries, time)
  proved require every cut in cuts { cut.time <= time }
  claim are_matched(cuts, unmatched, entries) and were_made_by(requests, entries, time)
  claim every cut in cuts { cut.time <= time }
  claim every request in requests { (old requests).has(request) }
  claim every cut in cuts {
    (old cuts).has(cut) or cut.row == row and (old requests).has(cut.request)
  }

  while unmatched[row] > 0 and requests.last() is some(request) {
    invariant are_matched(cuts, unmatched, entries) and were_made_by(requests, entries, time)
    invariant every cut in cuts { cut.time <= time }

    blocks = pair_off(edit unmatched, row, request)
    if blocks == 0 {
      requests.pop_back()
    } else {
      cuts.push(Cut { row, time: entries[row].time, request, asked: entries[request].time, blocks })
    }
  }
}

// Pairs as many blocks as these two rows both have left, and returns how many.
fn pair_off(edit unmatched: List<u32>, row: Size, request: Size) -> u32 {
  blocks = min(unmatched[row], unmatched[request])
  unmatched[row] -= blocks
  unmatched[request] -= blocks
  blocks
}

// Whether `by_row` has `cut_in` for each of the entries.
pub spec fn are_sums(by_row: [u32], cuts: [Cut], entries: [Entry]) -> Bool {
  by_row.size == entries.size and every row, blocks in by_row { blocks == cut_in(cuts, row) }
}

pub fn blocks_by_row(cuts: [Cut], entries: [Entry]) -> List<u32> {
  proved require are_from(cuts, entries)
  claim are_sums(result, cuts, entries)

  var by_row = List.filled(entries.size, u32(0))
  for cut in cuts {
    by_row[cut.row] += cut.blocks
    by_row[cut.request] += cut.blocks
  }

  by_row
}
