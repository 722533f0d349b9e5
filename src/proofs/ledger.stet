// Lemmas for the claims on the running totals.
part of ledger

pub spec fn all_logged(entries: [Entry], kind: Kind) -> Int {
  entries.sum(entry => if entry.kind == kind { entry.blocks } else { 0 })
}

proof fn logged_is_prefix(entries: [Entry], count: Int, until: Int, kind: Kind) {
  require 0 <= count <= entries.size
  require every i in 0..entries.size { (entries[i].time <= until) == (i < count) }
  claim logged(entries, kind, until) == all_logged(entries[..count], kind)

  if entries.size > 0 {
    logged_is_prefix(entries[..entries.size - 1], min(count, entries.size - 1), until, kind)
  }
}

spec fn cut_by_rows_before(cuts: [Cut], row: Int) -> Int {
  cuts.sum(cut => if cut.row < row { cut.blocks } else { 0 })
}

spec fn cut_from_rows_before(cuts: [Cut], row: Int) -> Int {
  cuts.sum(cut => if cut.request < row { cut.blocks } else { 0 })
}

proof fn one_more_row(entries: [Entry], cuts: [Cut], row: Int) {
  require 0 <= row < entries.size and every cut in cuts { cut.is_from(entries) }

  spec blocks = cancellations.cut_in(cuts, row)
  claim cut_by_rows_before(cuts, row + 1)
    == cut_by_rows_before(cuts, row) + if entries[row].kind is :canceled { blocks } else { 0 }
  claim cut_from_rows_before(cuts, row + 1)
    == cut_from_rows_before(cuts, row) + if entries[row].kind is :requested { blocks } else { 0 }
}

proof fn cuts_are_prefix(entries: [Entry], cuts: [Cut], count: Int, until: Int) {
  require every cut in cuts { cut.is_from(entries) }
  require every i in 0..entries.size { (entries[i].time <= until) == (i < count) }
  claim blocks_canceled(cuts, until) == cut_by_rows_before(cuts, count)
  claim kept(entries, cuts, until)
    == logged(entries, :requested, until) - cut_from_rows_before(cuts, count)
}

pub proof fn logged_grows(entries: [Entry], kind: Kind, from: Int, to: Int) {
  require from <= to
  claim 0 <= logged(entries, kind, from) <= logged(entries, kind, to)
}

// All of the totals stand still while there are no rows.
pub proof fn nothing_changes(entries: [Entry], cuts: [Cut], from: Int, to: Int) {
  require cancellations.are_from(cuts, entries)
  require from <= to and every entry in entries { not (from < entry.time <= to) }
  claim every kind: Kind { logged(entries, kind, to) == logged(entries, kind, from) }
  claim blocks_canceled(cuts, to) == blocks_canceled(cuts, from)
    and kept(entries, cuts, to) == kept(entries, cuts, from)
  claim to_be_collected(entries, cuts, to) == to_be_collected(entries, cuts, from)
  claim to_be_canceled(cuts, to) == to_be_canceled(cuts, from)
  decreases to - from

  if from < to { nothing_changes(entries, cuts, from, to - 1) }
}

proof fn made_before_step(books: Ledger, index: Int) {
  require 0 <= index < books.steps.size
  claim logged(books.entries, :made, books.steps[index].time - 1)
    == if index == 0 { 0 } else { books.steps[index - 1].totals.made }

  if index > 0 {
    nothing_changes(
      books.entries,
      books.cuts,
      books.steps[index - 1].time,
      books.steps[index].time - 1,
    )
  }
}
