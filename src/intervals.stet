// Stretches of the sorted order, which are what the nodes divide among themselves.
import ./records { Rank }

// The ranks from `start` up to but not including `end`. With no end, it has all the higher ranks.
pub data Interval { start: Rank, end: Rank? }

pub const everything = Interval { start: Rank { key: "", position: 0 }, end: none }

claim every rank: Rank { everything.has(rank) }

pub fn Interval.ends_after(self, rank: Rank) -> Bool {
  if @end is some(end) { rank < end } else { true }
}

pub fn Interval.has(self, rank: Rank) -> Bool { @start <= rank and @ends_after(rank) }

pub fn Interval.is_empty(self) -> Bool { not @ends_after(@start) }

// True if this interval ends no later than `other` starts.
pub spec fn Interval.precedes(self, other: Interval) -> Bool {
  @end is some(end) and end <= other.start
}

pub fn Interval.covers(self, other: Interval) -> Bool {
  claim if result {
    every rank: Rank {
      if other.has(rank) { @has(rank) }
    }
  }

  if other.start < @start { return false }
  end = @end else return true
  other.end is some(other_end) and other_end <= end
}

// Returns the stretches that lie outside all of `taken`, which are in order and don't overlap.
pub fn gaps_between(taken: [Interval]) -> List<Interval> {
  var gaps = List<Interval>(), start = everything.start
  for interval in taken {
    if start < interval.start { gaps.push(Interval { start, end: interval.start }) }
    start = interval.end else return gaps
  }

  gaps.push(Interval { start, end: none })
  gaps
}
