// What stays true while canceled rows are matched with requests.
part of cancellations

spec fn are_by(requests: Deque<Size>, entries: [Entry], crew: Str) -> Bool {
  every row in requests {
    row < entries.size and unicode.name_key(entries[row].crew) == crew
  }
}

spec fn are_matched(cuts: [Cut], unmatched: [u32], entries: [Entry]) -> Bool {
  unmatched.size == entries.size
    and is_in_time_order(cuts)
    and every cut in cuts { cut.is_from(entries) }
    and every row, entry in entries { 0 <= cut_in(cuts, row) <= entry.blocks - unmatched[row] }
}

spec fn were_made_by(requests: Deque<Size>, entries: [Entry], minute: Int) -> Bool {
  every row in requests {
    row < entries.size and entries[row].kind is :requested and entries[row].time <= minute
  }
}
