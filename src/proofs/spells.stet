// A lemma that carries the claims on spells from the ledger's steps to every minute.
part of spells

proof fn depth_holds(books: Ledger, trouble: Trouble, minute: Int) {
  spec at = step_for(books, minute)
  claim trouble.depth_at(books, minute)
    == if at < 0 { 0 } else { trouble.depth_at(books, books.steps[at].time) }

  if at >= 0 {
    ledger.nothing_changes(books.entries, books.cuts, books.steps[at].time, minute)
  }
}
