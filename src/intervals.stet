// Stretches of the sorted order, which are what the nodes divide among themselves.
import ./records { Rank }

// A dividing point. Every plan, status and batch that has one shares it, since a key can be long.
pub type Point = Frozen<Rank>

// The ranks from `start` up to but not including `end`. With no end, it has all the higher ranks.
pub data Interval { start: Point, end: Point? }

pub fn everything() -> Interval {
  Interval { start: Frozen.of(Rank { code: [], position: 0 }), end: none }
}

claim every rank: Rank { everything().has(rank) }

pub fn Interval.ends_after(self, rank: Rank) -> Bool {
  if @end is some(end) { rank.is_below(end) } else { true }
}

pub fn Interval.has(self, rank: Rank) -> Bool { not rank.is_below(@start) and @ends_after(rank) }

pub fn Interval.is_empty(self) -> Bool { not @ends_after(@start) }

// True if this interval ends no later than `other` starts.
pub spec fn Interval.precedes(self, other: Interval) -> Bool {
  @end is some(end) and end <= other.start
}

pub spec fn Interval.is_apart_from(self, other: Interval) -> Bool {
  @precedes(other) or other.precedes(self)
}

pub proof fn apart_intervals_share_no_rank(a: Interval, b: Interval, rank: Rank) {
  claim if a.is_apart_from(b) { not (a.has(rank) and b.has(rank)) }
}

// True if no interval is empty or runs backward, and each precedes all of the later ones.
pub spec fn are_in_order(list: [Interval]) -> Bool {
  every later, interval in list {
    not interval.is_empty() and every earlier in 0..later { list[earlier].precedes(interval) }
  }
}

// True if no interval is empty or runs backward, and no two overlap.
pub spec fn are_apart(list: [Interval]) -> Bool {
  every later, interval in list {
    not interval.is_empty() and every earlier in 0..later { list[earlier].is_apart_from(interval) }
  }
}

pub fn Interval.covers(self, other: Interval) -> Bool {
  claim if result {
    every rank: Rank {
      if other.has(rank) { @has(rank) }
    }
  }

  // This is the usual case, and `==` sees that two points are shared without reading them.
  if self == other { return true }
  if other.start < @start { return false }
  end = @end else return true
  other.end is some(other_end) and other_end <= end
}

// Returns the stretches that lie outside all of `taken`, which are in order and don't overlap.
pub fn gaps_between(taken: [Interval]) -> List<Interval> {
  claim if are_in_order(taken) {
    are_in_order(result) and every gap in result {
      every other in taken { gap.is_apart_from(other) }
    }
  }

  claim every rank: Rank {
    taken.any(other => other.has(rank)) or result.any(gap => gap.has(rank))
  }

  var gaps = List<Interval>(), start = everything().start
  for done, interval in taken {
    invariant start == if done == 0 { everything().start } else { taken[done - 1].end }
    invariant if are_in_order(taken) {
      are_in_order(gaps) and every gap in gaps {
        gap.end is some(end) and end <= start and every other in taken { gap.is_apart_from(other) }
      }
    }

    invariant every rank: Rank {
      start.value <= rank or taken.any(other => other.has(rank)) or gaps.any(gap => gap.has(rank))
    }

    if start < interval.start { gaps.push(Interval { start, end: interval.start }) }
    start = interval.end else return gaps
  }

  gaps.push(Interval { start, end: none })
  gaps
}
