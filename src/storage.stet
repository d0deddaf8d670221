// A node's storage. Every record that a node reads or keeps passes through here, under its limit.
import ./holdings { Holding }
import ./input { Batch, Input, Run }
import ./intervals { Interval, are_apart }

pub type Storage {
  pub readonly capacity: Size,
  pub readonly room: Size,  // What may be kept. The rest is for the run or batch in hand.
  pub readonly holdings: List<Holding> = [],
  pub readonly peak: Size = 0,  // The most that was ever kept and in hand at once.
}
  claim @holdings.sum(holding => holding.records.size) <= @room <= @capacity
  claim @holdings.sum(holding => holding.records.size) <= @peak <= @capacity
  claim every method {
    @capacity == old @capacity and @room == old @room and @peak >= old @peak
  }

// What became of a batch.
pub type Receipt =
  | stored
  | trimmed     // It was cut for an older, wider interval, and the part that's still ours was kept.
  | overflowed  // It was taken in, and the top of the interval was given up to make room.
  | repeated    // Its run had already arrived.
  | outdated    // It covers no interval that's ours now.

pub fn Storage.new(capacity: Size, run_size: Size) -> Storage {
  require run_size <= capacity
  claim result.capacity == capacity and result.holdings.is_empty() and result.peak == 0
  claim result.room == capacity - run_size

  Storage { capacity, room: capacity - run_size }
}

pub fn Storage.kept(self) -> Size {
  claim never panics

  @holdings.sum(holding => holding.records.size)
}

pub spec fn Storage.has_space_for(self, in_hand: Int) -> Bool { in_hand <= @capacity - @room }

pub spec fn Storage.is_true_to(self, source: Input) -> Bool {
  every holding in @holdings {
    holding.is_true_to(source) and holding.missing.size == source.run_count()
  }
}

pub spec fn Storage.intervals(self) -> [Interval] { @holdings.map(holding => holding.interval) }

pub fn Storage.read_run(edit self, source: Input, number: Size) -> Run {
  proved require @has_space_for(source.run_size)
  claim result.is_true_to(source)
  claim result.records.size <= source.run_size
  claim @peak == max(old @peak, @kept() + result.records.size)

  run = source.read_run(number)
  @peak = max(@peak, @kept() + run.records.size)
  run
}

pub fn Storage.receive(edit self, batch: Batch) -> Receipt {
  proved require @has_space_for(batch.records.size)
  claim @peak == max(old @peak, (old self).kept() + batch.records.size)
  claim every source: Input {
    if (old self).is_true_to(source) and batch.is_true_to(source) { @is_true_to(source) }
  }

  // A batch can only shrink a holding.
  claim if are_apart((old self).intervals()) { are_apart(@intervals()) }
  claim every holding in @holdings {
    any before in old @holdings { before.interval.covers(holding.interval) }
  }

  kept = @kept()
  @peak = max(@peak, kept + batch.records.size)
  at = @holdings.find_where(holding => holding.wants(batch)) else {
    is_ours = @holdings.any(holding => batch.interval.covers(holding.interval))
    return if is_ours { :repeated } else { :outdated }
  }

  kept_by_others = kept - @holdings[at].records.size
  if not @holdings[at].absorb(batch, @room - kept_by_others) {
    return if @holdings[at].interval == batch.interval { :stored } else { :trimmed }
  }

  // Otherwise `own` would take it for a start on any later interval that begins there.
  if @holdings[at].interval.is_empty() { _ = @holdings.remove(at) }
  :overflowed
}

// A holding may be shorter than the interval that it was given, since it may have overflowed.
fn is_start_on(holding: Holding, interval: Interval) -> Bool {
  holding.interval.start == interval.start and interval.covers(holding.interval)
}

// Makes `owned` this node's intervals. It keeps what it has gathered for them, and drops the rest.
pub fn Storage.own(edit self, owned: [Interval], run_count: Size) {
  claim @peak == old @peak
  claim every source: Input {
    if (old self).is_true_to(source) and run_count == source.run_count() { @is_true_to(source) }
  }

  claim if are_apart((old self).intervals()) and are_apart(owned) { are_apart(@intervals()) }
  claim every holding in @holdings { owned.any(interval => interval.covers(holding.interval)) }

  @holdings.retain(holding => owned.any(interval => is_start_on(holding, interval)))
  for interval in owned {
    invariant if are_apart((old self).intervals()) and are_apart(owned) { are_apart(@intervals()) }
    invariant every holding in @holdings { owned.any(given => is_start_on(holding, given)) }

    if not @holdings.any(holding => is_start_on(holding, interval)) {
      @holdings.push(Holding(interval, run_count))
    }
  }
}
