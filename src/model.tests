// A slow ice house that handles one block and one minute at a time, written from the spec's words.
// It shares no code with the program, which the tests compare with it.
import ./helpers { Row }

pub data Crew { asked_at: Int, needs: Int }

pub data House {
  // When each block in stock was made, oldest first.
  ice: List<Int> = [],
  // Blocks that left when there were none.
  missing: Int = 0,
  line: List<Crew> = [],
}

pub fn House.run_minute(edit self, rows: [Row]) {
  for row in rows {
    if row.kind is :requested and row.blocks > 0 {
      @line.push(Crew { asked_at: row.time, needs: row.blocks })
    }
  }

  for row in rows {
    for _ in 0..row.blocks {
      if row.kind is :made { @put_in(row.time) }
      if row.kind is :collected | :discarded { @take_out() }
      if row.kind is :collected { @hand_over() }
    }
  }
}

fn House.put_in(edit self, minute: Int) {
  if @missing > 0 { @missing -= 1 } else { @ice.push(minute) }
}

fn House.take_out(edit self) {
  if @ice.is_empty() { @missing += 1 } else { _ = @ice.remove(0) }
}

fn House.hand_over(edit self) {
  if @line.is_empty() { return }
  @line[0].needs -= 1
  if @line[0].needs == 0 { _ = @line.remove(0) }
}

// Sets ice aside for each crew in turn, and says which of them don't get all that they need.
pub fn House.who_is_short(self) -> List<Bool> {
  var unclaimed = @ice.size, answers = List<Bool>()
  for crew in @line {
    answers.push(unclaimed < crew.needs)
    unclaimed -= min(unclaimed, crew.needs)
  }

  answers
}
