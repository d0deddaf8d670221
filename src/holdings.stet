// What a receiver has gathered for one interval, and what it does when that no longer fits.
import ./input { Batch, Input }
import ./intervals { Interval }
import ./records { Record }

pub type Holding {
  pub readonly interval: Interval,
  pub readonly missing: List<Bool>,  // For each run, whether its batch has yet to arrive.
  pub readonly missing_count: Size,
  pub readonly records: List<Record> = [],
  pub readonly has_overflowed: Bool = false,
}
  claim @missing_count == @missing.count(is_missing => is_missing)
  claim if @missing_count == 0 { @records.is_sorted() }
  claim every record in @records { @interval.has(record.rank) }

// True if the holding has just the input's records that are in its interval and in a run that has
// arrived, each as often as the input has it.
pub spec fn Holding.is_true_to(self, source: Input) -> Bool {
  every record: Record {
    @records.count_of(record)
      == if @interval.has(record.rank) and @has_heard(source.run_of(record)) {
        source.contents().count_of(record)
      } else {
        0
      }
  }
}

spec fn Holding.has_heard(self, run: Int) -> Bool { 0 <= run < @missing.size and not @missing[run] }

pub fn Holding.new(interval: Interval, run_count: Size) -> Holding {
  claim result.interval == interval and result.records.is_empty()
  claim every source: Input { result.is_true_to(source) }

  Holding { interval, missing: List.filled(run_count, true), missing_count: run_count }
}

pub fn Holding.is_complete(self) -> Bool { @missing_count == 0 }

pub proof fn complete_holding_is_sorted_input(holding: Holding, source: Input) {
  require holding.is_true_to(source)
  require holding.missing.size == source.run_count(), holding.is_complete()
  claim holding.records.is_sorted()
  claim is_permutation(
    holding.records,
    source.contents().filter(record => holding.interval.has(record.rank)),
  )
  claim holding.records == source.sorted_in(holding.interval)

  spec wanted = source.contents().filter(record => holding.interval.has(record.rank))
  prove is_permutation(holding.records, wanted)
  permutation_filter(
    source.contents().sorted(),
    source.contents(),
    record => holding.interval.has(record.rank),
  )
  prove is_permutation(source.sorted_in(holding.interval), wanted)
  prove is_permutation(holding.records, source.sorted_in(holding.interval))
  filter_is_sorted(source.contents().sorted(), holding.interval)
  permutation_sorted(holding.records, source.sorted_in(holding.interval), (a, b) => a < b)
}

proof fn filter_is_sorted(list: [Record], interval: Interval) {
  spec kept = list.filter(record => interval.has(record.rank))

  require list.is_sorted()

  claim kept.is_sorted()
  claim kept.size == 0 or kept[kept.size - 1] <= list[list.size - 1]

  if list.size > 0 { filter_is_sorted(list[..list.size - 1], interval) }
}

// A batch that was cut for a wider interval will do. One that covers only a part won't, since its
// run would then count as heard while some of its records were still missing.
pub fn Holding.wants(self, batch: Batch) -> Bool {
  batch.interval.covers(@interval) and @missing[batch.run]
}

// Returns how many records to keep after an overflow. That leaves twice the room that the missing
// runs would need at the rate so far, so that a second overflow is unlikely. It keeps a record if
// it can, or else a tight sort could pass the same interval around forever.
fn count_to_keep(room: Size, missing_runs: Size, run_count: Size) -> Size {
  require missing_runs < run_count
  claim min(room, 1) <= result <= room
  claim if missing_runs == 0 { result == room }

  heard = run_count - missing_runs
  share = room.mul_div(heard, heard + 2 * missing_runs, :floor) else never
  max(share, min(room, 1))
}

// Adds a batch's records. If there are then more than `room`, it gives up the top of its interval
// along with the records there, and returns true.
pub fn Holding.absorb(edit self, batch: Batch, room: Size) -> Bool {
  require @wants(batch)
  claim @records.size <= room
  claim @interval.start == old @interval.start and (old @interval).covers(@interval)
  claim result or @interval == old @interval
  claim result
    == (old @records.size + batch.records.count(record => (old @interval).has(record.rank)) > room)
  claim @missing == (old @missing).with_item_at(batch.run, false)

  // No batch adds, repeats or hides a record, whatever interval it was cut for.
  claim every source: Input {
    if (old self).is_true_to(source) and batch.is_true_to(source) { @is_true_to(source) }
  }

  @records.append(batch.records.filter(record => @interval.has(record.rank)))
  @missing[batch.run] = false
  @missing_count -= 1

  // The records are sorted batches laid end to end, which are only merged when their order matters.
  overflows = @records.size > room
  if overflows or @missing_count == 0 { @records.sort() }
  if overflows {
    end = copy @records[count_to_keep(room, @missing_count, @missing.size)].rank
    @records.truncate(@records.partition_point(record => record.rank < end))
    @interval.end = Frozen.of(end)
    @has_overflowed = true
  }

  overflows
}
