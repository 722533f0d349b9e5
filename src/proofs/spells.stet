// Lemmas that carry the claims on spells from the ledger's steps to every minute.
part of spells

// The step that's in force at this minute, or -1 before the first.
pub spec fn step_for(books: Ledger, minute: Int) -> Int {
  claim -1 <= result < books.steps.size
  claim every i in 0..books.steps.size { (books.steps[i].time <= minute) == (i <= result) }

  books.steps.find_last_where(step => step.time <= minute) else -1
}

proof fn depth_holds(books: Ledger, trouble: Trouble, minute: Int) {
  spec at = step_for(books, minute)
  claim trouble.depth_at(books.entries, minute)
    == if at < 0 { 0 } else { trouble.depth_at(books.entries, books.steps[at].time) }

  if at < 0 {
    prove every entry in books.entries { entry.time > minute }
  } else {
    ledger.nothing_changes(books.entries, books.steps[at].time, minute)
  }
}
