// A slow ice house that handles one block and one minute at a time, written from the words of the
// spec and the notes. It shares no code with the program, which the tests compare with it.
import ./log { Entry, Kind }

pub data Crew {
  row: Entry,
  name: Text,
  asked_at: Int,
  blocks: Int,
  needs: Int,
  canceled: Int = 0,
  // The minutes that it has waited with too little ice, and with enough.
  short: Int = 0,
  ice_there: Int = 0,
}

pub data Counts { made: Int = 0, collected: Int = 0, discarded: Int = 0, stock: Int = 0 }

pub data Fall { began: Int, from_stock: Int, made: Int, collected: Int, discarded: Int }

pub data Shortage {
  start: Int,
  fall: Fall?,
  finish: Int? = none,
  most_lacking: Int = 0,
  crew_minutes: Int = 0,
  is_doubtful: Bool = false,
}

// A stretch of negative stock, and the row that first took a block that wasn't there.
pub data Overdraft { row: Entry, lowest: Int = 0, until: Int? = none }

// `credited_to` is the first other crew that the row's blocks were credited to, unless the row's
// crew was credited with as many blocks as it collected in that minute.
pub data Collection { row: Entry, unrequested: Int = 0, credited_to: Text? = none }

pub type Remark =
  | unrequested(Int)
  | no_order(Int)
  | out_of_turn(Text)
  | eight_hours_with_ice
  | sixteen_hours
  | repeats(Int)

pub data Day {
  start: Int,
  made: Int = 0,
  collected: Int = 0,
  discarded: Int = 0,
  canceled: Int = 0,
  lost: Int = 0,
  short: Int = 0,
  ice_there: Int = 0,
}

pub fn Day.figures(self) -> List<Int> {
  [@made, @collected, @discarded, @canceled, @lost, @short, @ice_there]
}

pub data House {
  // The files, in the order that they were named.
  files: List<Text> = [],
  has_canceled_row: Bool = false,
  // The last minute of the last day that the manager has checked.
  checked_until: Int? = none,
  // All the blocks that are ever canceled.
  given_up: List<GivenUp> = [],
  // The rows so far, by minute, and then as they were given.
  rows: List<Entry> = [],
  // When each block in stock was made, oldest first.
  ice: List<Int> = [],
  // Blocks that left when there were none.
  missing: Int = 0,
  line: List<Crew> = [],
  // The crews whose waits have ended, by that minute and then as they stood in line.
  served: List<Crew> = [],
  counts: Counts = Counts {},
  // The counts at the end of each minute so far.
  history: List<Counts> = [],
  days: List<Day> = [],
  shortages: List<Shortage> = [],
  overdrafts: List<Overdraft> = [],
  collections: List<Collection> = [],
  // The crew that each block of this minute was credited to, in lower case.
  credited: List<Text> = [],
}

// One block that a canceled row takes from a request.
pub data GivenUp { row: Entry, request: Entry }

// The rows have to differ, if only by their lines.
pub fn given_up(rows: [Entry]) -> List<GivenUp> {
  // Each block that its crew could still cancel, as the row that requested it.
  var open = List<Entry>(), found = List<GivenUp>()
  for minute in Set.of(rows.map(row => row.time)).keys().sorted() {
    for kind in [Kind.requested, Kind.collected, Kind.canceled] {
      for row in rows.filter(row => row.time == minute and row.kind == kind) {
        name = row.crew.lower_ascii()
        for _ in 0..row.blocks {
          if kind is :requested {
            open.push(row)
          } else if kind is :collected {
            first = open.find_where(block => block.crew.lower_ascii() == name) else break
            _ = open.remove(first)
          } else {
            last = open.find_last_where(block => block.crew.lower_ascii() == name) else break
            found.push(GivenUp { row, request: open.remove(last) })
          }
        }
      }
    }
  }

  found
}

// The house before the first of these rows.
pub fn House.new(rows: [Entry]) -> House {
  var house = House {
    has_canceled_row: rows.any(row => row.kind is :canceled),
    given_up: given_up(rows),
  }

  for row in rows { house.files.push_unique(row.file) }
  house
}

// The house at the end of a minute, or of the last row's.
pub fn run(rows: [Entry], until: Int? = none) -> House {
  times = rows.map(row => row.time)
  by_minute = rows.group_by(row => row.time)
  var house = House.new(rows)
  for minute in (times.min() else 0)..=(until else times.max() else 0) {
    house.run_minute(minute, by_minute.get(minute) else [])
  }

  house
}

pub fn House.run_minute(edit self, minute: Int, rows: [Entry]) {
  @wait_a_minute()
  if @days.is_empty() or minute % 1440 == 0 { @days.push(Day { start: minute - minute % 1440 }) }
  @rows.extend(rows)
  for row in rows {
    if row.kind is :made { @put_in(row) }
    if row.kind is :requested and row.blocks > 0 {
      @line.push(Crew {
        row,
        name: row.crew,
        asked_at: minute,
        blocks: row.blocks,
        needs: row.blocks,
      })
    }
  }

  for row in rows {
    if row.kind is :collected | :discarded { @take_out(row) }
    if row.kind is :collected { @hand_over(row) }
  }

  @excuse_collections(minute, rows)
  if not rows.is_empty() { @cancel(minute) }
  @served += @line.filter(crew => crew.needs == 0)
  @line.retain(crew => crew.needs > 0)
  @counts.stock = @ice.size - @missing
  @history.push(@counts)
  @note_overdraft(minute)
  @note_shortage(minute)
}

fn House.today(self) -> edit Day { @days[@days.size - 1] }

// Charges the minute that has just gone by to everyone in line.
fn House.wait_a_minute(edit self) {
  for place, is_short in @who_is_short() {
    if is_short {
      @line[place].short += 1
      @today().short += 1
      @shortages[@shortages.size - 1].crew_minutes += 1
    } else {
      @line[place].ice_there += 1
      @today().ice_there += 1
    }
  }
}

fn House.put_in(edit self, row: Entry) {
  for _ in 0..row.blocks {
    @counts.made += 1
    @today().made += 1
    if @missing > 0 { @missing -= 1 } else { @ice.push(row.time) }
  }
}

fn House.take_out(edit self, row: Entry) {
  for _ in 0..row.blocks {
    if row.kind is :collected { @counts.collected += 1 } else { @counts.discarded += 1 }
    if row.kind is :collected { @today().collected += 1 } else { @today().discarded += 1 }
    if @ice.is_empty() { @missing += 1 } else { _ = @ice.remove(0) }
    if @missing > 0 and @overdrafts.all(each => each.until is not none) {
      @overdrafts.push(Overdraft { row })
    }
  }
}

fn House.hand_over(edit self, row: Entry) {
  var collection = Collection { row }
  for _ in 0..row.blocks {
    // Blocks that a crew will cancel are passed over.
    place = @line.find_where(crew => {
      crew.needs > @given_up.count(block => block.request == crew.row) - crew.canceled
    }) else {
      collection.unrequested += 1
      continue
    }

    names = [@line[place].name.lower_ascii(), row.crew.lower_ascii()]
    if collection.credited_to is none and names[0] != names[1] and names.all(name => name != "") {
      collection.credited_to = @line[place].name
    }

    @credited.push(names[0])
    @line[place].needs -= 1
  }

  @collections.push(collection)
}

fn House.cancel(edit self, minute: Int) {
  was_short = @who_is_short()
  for block in @given_up.filter(block => block.row.time == minute) {
    place = @line.find_where(crew => crew.row == block.request) else panic("it's still owed")
    @line[place].needs -= 1
    @line[place].canceled += 1
    @today().canceled += 1
    if was_short[place] { @today().lost += 1 }
  }
}

fn House.excuse_collections(edit self, minute: Int, rows: [Entry]) {
  credited = replace(edit @credited, [])
  if credited.is_empty() { return }
  for edit each in @collections {
    if each.row.time != minute { continue }
    name = each.row.crew.lower_ascii()
    own_rows = rows.filter(row => row.kind is :collected and row.crew.lower_ascii() == name)
    if credited.count(crew => crew == name) >= own_rows.sum(row => Int(row.blocks)) {
      each.credited_to = none
    }
  }
}

// Every crew so far, in the order that they asked.
pub fn House.crews(self) -> List<Crew> {
  (@served + @line).sorted_by(crew => @rows.find(crew.row) else panic("it has a row"))
}

// The flags other than negative stock, row by row. The rows have to differ, if only by their lines.
pub fn House.remarks(self) -> List<(Entry, Remark)> {
  crews = @served + @line
  repeated = @rows.filter(row => @is_repeat(row))
  var found = List<(Entry, Remark)>()
  for row in @rows {
    if @collections.first_where(each => each.row == row) is some(each) {
      if each.unrequested > 0 { found.push((row, :unrequested(each.unrequested))) }
      if each.credited_to is some(name) { found.push((row, :out_of_turn(name))) }
    }

    excess = row.blocks - @given_up.count(block => block.row == row)
    if row.kind is :canceled and excess > 0 { found.push((row, :no_order(excess))) }

    if crews.any(crew => crew.row == row and crew.ice_there >= 8 * 60) {
      found.push((row, :eight_hours_with_ice))
    } else if crews.any(crew => crew.row == row and crew.short + crew.ice_there >= 16 * 60) {
      found.push((row, :sixteen_hours))
    }

    in_file = repeated.filter(each => each.file == row.file)
    if in_file.min_by(each => (each.time, each.line)) == row {
      found.push((row, :repeats(in_file.size)))
    }
  }

  until = @checked_until else return found
  found.filter(((row, remark)) => match remark {
    :repeats(_) => true
    :eight_hours_with_ice | :sixteen_hours => not (@end_of_wait(row) is some(end) and end <= until)
    else => row.time > until
  })
}

// This is none if the crew that made the request is still waiting.
pub fn House.end_of_wait(self, request: Entry) -> Int? {
  crew = try @served.first_where(each => each.row == request)
  crew.asked_at + crew.short + crew.ice_there
}

fn House.is_repeat(self, row: Entry) -> Bool {
  earlier_files = @files[..@files.find(row.file) else panic("`run` lists every file")]
  @rows.any(other => {
    earlier_files.has(other.file)
      and (other.time, other.kind, other.blocks) == (row.time, row.kind, row.blocks)
      and other.crew.lower_ascii() == row.crew.lower_ascii()
  })
}

// Sets ice aside for each crew in turn, and says which of them don't get all that they need.
pub fn House.who_is_short(self) -> List<Bool> {
  var unclaimed = @ice.size, answers = List<Bool>()
  for crew in @line {
    answers.push(unclaimed < crew.needs)
    unclaimed -= min(unclaimed, crew.needs)
  }

  answers
}

fn House.note_overdraft(edit self, minute: Int) {
  missing = @missing
  edit open = @overdrafts.last_where(each => each.until is none) else return
  if missing == 0 { open.until = minute } else { open.lowest = min(open.lowest, -missing) }
}

fn House.note_shortage(edit self, minute: Int) {
  is_short = @who_is_short().has(true)
  if is_short and @shortages.all(each => each.finish is not none) {
    @shortages.push(Shortage { start: minute, fall: @fall_to(minute) })
  }

  (lacking, missing) = (@line.sum(crew => crew.needs) - @ice.size, @missing)
  edit open = @shortages.last_where(each => each.finish is none) else return
  if is_short {
    open.most_lacking = max(open.most_lacking, lacking)
    if missing > 0 { open.is_doubtful = true }
  } else {
    open.finish = minute
  }
}

// Walks back from this minute, which is the last in the history.
fn House.fall_to(self, minute: Int) -> Fall? {
  now = @history.size - 1
  var top = now
  while @lately_higher(top) is some(higher) { top = higher }
  if top == now { return none }
  Fall {
    began: minute - (now - top) + 1,
    from_stock: @history[top].stock,
    made: @counts.made - @history[top].made,
    collected: @counts.collected - @history[top].collected,
    discarded: @counts.discarded - @history[top].discarded,
  }
}

// The last minute with more in stock, if 36 hours or less lie between the two stocks. The minutes
// in which the stock is zero or less don't count.
fn House.lately_higher(self, at: Int) -> Int? {
  stock = @history[at].stock
  var reached = at
  while reached > 0 and @history[reached - 1].stock == stock { reached -= 1 }
  higher = try @history[..reached].find_last_where(counts => counts.stock > stock)
  counted = @history[higher + 1..reached].count(counts => counts.stock > 0)
  if counted <= 36 * 60 { higher } else { none }
}
