// Lemmas for the claims on the blocks that will be canceled.
part of backlog

pub proof fn Backlog.has_later_cuts(
  self,
  books: Ledger,
  order: Order,
  minute: Int,
  collected: Int,
) {
  require @is_at(books, minute) and order.row < books.entries.size
  claim @needs(order, collected)
    == max(order.ahead + order.kept - collected, 0)
      + later_cuts_before(books.cuts, order.row + 1, minute)

  prove later_cuts_before(books.cuts[@passed..], order.row + 1, minute)
    == blocks_before(books.cuts[@passed..], order.row + 1)
}
