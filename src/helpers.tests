// Builds logs for the other tests.
import ./clock { Minute }
import ./ledger { Ledger }
import ./log { Entry, Kind }

pub fn made(time: Minute, blocks: u32) -> Entry { Entry { time, kind: :made, blocks } }

pub fn requested(time: Minute, blocks: u32, crew: Str = "") -> Entry {
  Entry { time, kind: :requested, blocks, crew }
}

pub fn collected(time: Minute, blocks: u32, crew: Str = "") -> Entry {
  Entry { time, kind: :collected, blocks, crew }
}

pub fn discarded(time: Minute, blocks: u32) -> Entry { Entry { time, kind: :discarded, blocks } }

// Generated rows have few times and small amounts, so that ties and near misses are common. They
// come in any order.
pub const last_minute = 24
pub type RowTime = Int where 0 <= it <= last_minute
pub type RowBlocks = u32 where it <= 9
pub data Row { time: RowTime, kind: Kind, blocks: RowBlocks }

pub fn entries_of(rows: [Row]) -> List<Entry> {
  rows.map(row => Entry { time: row.time, kind: row.kind, blocks: row.blocks })
}

pub fn ledger_of(rows: [Row]) -> Ledger { Ledger.new(entries_of(rows)) }
