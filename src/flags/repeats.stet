// Flags each file that has rows which an earlier file has too.
import unicode
import ../flags { Flag }
import ../ledger { Ledger }
import ../log { Kind }

// Within a minute, the ledger has the rows in the order that their files were named. So of the rows
// that are alike, the first is from the earliest file.
pub fn find(books: Ledger) -> List<Flag> {
  claim flags.are_dated(result, books)
  claim every flag in result { flag.problem is :repeats(_) }

  var by_file = Map<Str, List<Size>>(), start = 0
  for rows in books.entries.chunks_by(entry => entry.time) {
    if rows.any(entry => entry.file != rows[0].file) {
      var first_file = Map<(Kind, u32, Text), Str>()
      for index, entry in rows {
        key = (entry.kind, entry.blocks, unicode.name_key(entry.crew))
        if first_file.get_or_insert(key, entry.file) != entry.file {
          by_file.get_or_insert(entry.file, []).push(start + index)
        }
      }
    }

    start += rows.size
  }

  by_file.map((_, rows) => Flag.new(books, rows[0], :repeats(rows.size)))
}
