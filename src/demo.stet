// Makes up a herring season, so that the viewer can be tried with no logs at hand.
import random
import time
import ./clock { Minute, day, hour }
import ./log { Entry, Kind }

const days = 92
const tick = 5
const batch = 32
const store_room = 340

const crews = [
  "Nyame Bekyere",
  "Sea Never Dry",
  "Adom Wo Wim",
  "Gye Nyame",
  "Psalm 23",
  "Still One God",
  "Abotare Ye",
  "No Food For Lazy",
  "Onipa Nua",
  "Good Name",
  "Ebenezer",
  "Obra Ye Ko",
  "Who Knows",
  "Black Stars",
  "Nhyira",
  "Travel And See",
]

data Crew { name: Text, needs: Int, leaves_at: Minute }

type Harbor {
  rng: random.Rng,
  entries: List<Entry> = [],
  stock: Int = 0,
  queue: Deque<Crew> = Deque(),
  // The hatch serves one crew at a time.
  hatch_free_at: Minute = 0,
  arrivals: Size = 0,
}

pub fn entries() -> List<Entry> {
  first_date = time.Date.of(2026, 7, 1) else panic("that's a date")
  var harbor = Harbor { rng: random.new(7) }
  for date in 0..days {
    for time_of_day in 0..day by tick {
      now = (first_date.day_number() + date) * day + time_of_day
      harbor.run_plant(date, now)
      harbor.take_request(date, now)
      harbor.serve(now)
      harbor.give_up(now)
    }
  }

  harbor.entries
}

fn Harbor.record(edit self, time: Minute, kind: Kind, blocks: Int, crew: Str = "") {
  line = @entries.size + 1
  @entries.push(Entry { time, kind, blocks: u32(blocks), crew, file: "demo", line })
}

// The days on which a compressor is down, so that only every other batch freezes.
fn is_limping(date: Int) -> Bool { date is 22..=26 | 71..=73 }

// The chance in a hundred that a crew turns up in one tick of the morning.
table demand(date: Int) -> Int {
  0..=1   => 3
  2..=17  => 15
  44..=54 => 26
  80..=91 => 11
  else    => 20
}

fn Harbor.run_plant(edit self, date: Int, now: Minute) {
  is_due = now % (if is_limping(date) { 8 * hour } else { 4 * hour }) == 2 * hour
  if is_due and @stock + batch <= store_room {
    @stock += batch

    // One batch is written down hours late, which makes the logged stock negative.
    is_logged_late = date == 26 and now % day == 2 * hour
    @record(if is_logged_late { now + 7 * hour } else { now }, :made, batch)
  }

  melted = @stock / 14
  if now % day == 17 * hour and melted > 0 {
    @stock -= melted
    @record(now, :discarded, melted)
  }
}

fn Harbor.take_request(edit self, date: Int, now: Minute) {
  // Canoes don't put out on Tuesdays.
  is_open = clock.date_of(now).weekday() != 2 and 4 * hour <= now % day < 10 * hour
  if not is_open or @rng.below(100) >= demand(date) { return }

  // Most crews will wait all day, but one in four has a tide to catch.
  patience = if @arrivals % 4 == 0 { 2 * hour } else { day }
  crew = Crew {
    name: crews[@arrivals * 7 % crews.size],
    needs: 6 + @rng.below(13),
    leaves_at: now + patience,
  }

  @arrivals += 1
  @record(now, :requested, crew.needs, crew.name)
  if @queue.is_empty() { @hatch_free_at = now + tick * (1 + @rng.below(4)) }
  @queue.push_back(crew)
}

fn Harbor.serve(edit self, now: Minute) {
  if now < @hatch_free_at or @stock == 0 { return }
  var crew = @queue.pop_front() else return

  // Now and then a crew finds that it has no room for all that it asked for.
  if @entries.size % 50 == 0 and crew.needs > 2 {
    @record(now, :canceled, 2, crew.name)
    crew.needs -= 2
  }

  blocks = min(crew.needs, @stock)
  @stock -= blocks
  @record(now, :collected, blocks, crew.name)
  @hatch_free_at = now + tick * (1 + @rng.below(4))
  if blocks < crew.needs {
    @queue.push_front(Crew { ..crew, needs: crew.needs - blocks })
  }
}

fn Harbor.give_up(edit self, now: Minute) {
  for crew in @queue.filter(crew => crew.leaves_at <= now) {
    @record(now, :canceled, crew.needs, crew.name)
  }

  @queue.retain(crew => crew.leaves_at > now)
}
