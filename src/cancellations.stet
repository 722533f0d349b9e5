// Works out whose blocks each canceled row gives up. This goes by the names on the rows, and not by
// who was credited in the line.
import unicode
import ./clock { Minute }
import ./log { Entry, Kind }

// Blocks that one canceled row takes from one request. `row` and `request` are the positions of
// those two among the entries, and `time` and `asked` are their minutes.
pub data Cut { row: Size, time: Minute, request: Size, asked: Minute, blocks: u32 }

// The blocks that a canceled row takes, or that a request loses.
pub spec fn cut_in(cuts: [Cut], row: Int) -> Int {
  cuts.sum(cut => if cut.row == row or cut.request == row { cut.blocks } else { 0 })
}

// The blocks that have been canceled by the end of a minute. An excess isn't among them.
pub spec fn blocks_canceled(cuts: [Cut], until: Int) -> Int {
  cuts.sum(cut => if cut.time <= until { cut.blocks } else { 0 })
}

// The blocks that have been requested by the end of a minute, and will be canceled in a later one.
pub spec fn to_be_canceled(cuts: [Cut], minute: Int) -> Int {
  cuts.sum(cut => if cut.asked <= minute < cut.time { cut.blocks } else { 0 })
}

// Whether the cut joins a canceled row to a request that had been made by then.
pub spec fn Cut.is_from(self, entries: [Entry]) -> Bool {
  entries.get(@row) is some(cancellation)
    and entries.get(@request) is some(request)
    and cancellation.kind is :canceled
    and request.kind is :requested
    and request.time == @asked <= @time == cancellation.time
    and @blocks > 0
}

pub spec fn are_from(cuts: [Cut], entries: [Entry]) -> Bool {
  in_time_order = every j in 0..cuts.size {
    every i in 0..j { cuts[i].time <= cuts[j].time }
  }

  // No row cancels more than it says, and no request loses more than it asked for.
  in_time_order
    and every cut in cuts { cut.is_from(entries) }
    and every row, entry in entries { cut_in(cuts, row) <= entry.blocks }
}

// `by_row` has `cut_in` for each of the entries.
pub data Cancellations { cuts: List<Cut>, by_row: List<u32> }

pub spec fn are_sums(by_row: [u32], cuts: [Cut], entries: [Entry]) -> Bool {
  by_row.size == entries.size and every row, blocks in by_row { blocks == cut_in(cuts, row) }
}

// The order in which a minute's rows take effect on a crew's requests.
table turn(kind: Kind) -> Int {
  :requested          => 0
  :collected          => 1
  :canceled           => 2
  :made or :discarded => 3
}

// The part of a request that its crew has neither collected nor canceled.
data Open { request: Size, blocks: u32 }

pub fn Cancellations.new(entries: [Entry]) -> Cancellations {
  claim are_from(result.cuts, entries) and are_sums(result.by_row, result.cuts, entries)

  var found = Cancellations { cuts: [], by_row: List.filled(entries.size, u32(0)) }
  if not entries.any(entry => entry.kind is :canceled) { return found }

  var open_by_crew = Map<Text, Deque<Open>>()
  rows = List.filled_by(entries.size, row => row)
  for row in rows.sorted_by(row => (entries[row].time, turn(entries[row].kind))) {
    entry = entries[row]
    if entry.kind is :made | :discarded or entry.blocks == 0 { continue }
    edit open = open_by_crew.get_or_insert(unicode.name_key(entry.crew), Deque())
    if entry.kind is :requested { open.push_back(Open { request: row, blocks: entry.blocks }) }
    if entry.kind is :collected { use_up_earliest(edit open, entry.blocks) }
    if entry.kind is :canceled { found.cut_latest(edit open, entries, row) }
  }

  found
}

fn use_up_earliest(edit open: Deque<Open>, blocks: u32) {
  var left = blocks
  while left > 0 and open.pop_front() is some(earliest) {
    used = min(left, earliest.blocks)
    left -= used
    if used < earliest.blocks {
      open.push_front(Open { ..earliest, blocks: earliest.blocks - used })
    }
  }
}

fn Cancellations.cut_latest(edit self, edit open: Deque<Open>, entries: [Entry], row: Size) {
  entry = entries[row]
  while @by_row[row] < entry.blocks and open.pop_back() is some(latest) {
    request = latest.request
    blocks = min(entry.blocks - @by_row[row], latest.blocks)
    @cuts.push(Cut { row, time: entry.time, request, asked: entries[request].time, blocks })
    @by_row[row] += blocks
    @by_row[request] += blocks
    if blocks < latest.blocks {
      open.push_back(Open { request, blocks: latest.blocks - blocks })
    }
  }
}
