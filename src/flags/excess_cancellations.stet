// Flags the rows that cancel more than their crew was still waiting for.
import ../flags { Flag }
import ../ledger { Ledger }

pub fn find(books: Ledger) -> List<Flag> {
  claim flags.are_dated(result, books)
  claim every flag in result { flag.problem is :no_order(_) }

  var found = List<Flag>()
  for row, entry in books.entries {
    if entry.kind is not :canceled { continue }
    excess = entry.blocks - books.cut_by_row[row]
    if excess > 0 { found.push(Flag.new(books, row, :no_order(excess))) }
  }

  found
}
