// The two pairs of cumulative curves. In each, blocks come in along the upper curve and leave along
// the lower one, so the gap upward is how many are there, and the gap across is how long they stay.
import ./clock { Minute }
import ./ledger { Totals }
import ./season { Season }

pub table Pair | upper_name: Str | gap_name: Str {
  ice          | "made"          | "in stock"
  boats        | "requested"     | "owed"
}

pub fn Pair.lower_name(self, season: Season) -> Str {
  match self {
    :ice => "taken"
    :boats => if season.has_cancellations { "collected or canceled" } else { "collected" }
  }
}

pub fn Pair.other(self) -> Pair {
  if self is :ice { :boats } else { :ice }
}

pub fn Pair.upper(self, totals: Totals) -> Int {
  match self {
    :ice => totals.made
    :boats => totals.wanted()
  }
}

pub fn Pair.lower(self, totals: Totals) -> Int {
  match self {
    :ice => totals.taken()
    :boats => totals.settled()
  }
}

// When the next block to leave came in, or none if there's none between the curves.
pub fn Pair.waiting_since(self, season: Season, minute: Minute) -> Minute? {
  match self {
    :ice => season.history.books.oldest_ice(minute)
    :boats => season.history.waiting_since(minute)
  }
}

pub type Shade = stock | ice_there | short | impossible

// The heights from `low` to `high`.
pub data Band { shade: Shade, low: Int, high: Int }

pub fn Pair.bands(self, totals: Totals) -> List<Band> {
  (upper, lower) = (@upper(totals), @lower(totals))
  supplied = lower + max(totals.stock(), 0)
  needed = lower + totals.owed()
  between: List<Band> = match self {
    :ice => [
      Band { shade: :stock, low: lower, high: upper },
      Band { shade: :impossible, low: upper, high: lower },
    ]
    :boats => [Band { shade: :ice_there, low: lower, high: min(supplied, needed) }]
  }

  (between + [Band { shade: :short, low: supplied, high: needed }]).filter(
    band => band.low < band.high
  )
}
