// The shared store that holds the input. Nodes read it a run at a time, and cut runs into batches.
import random
import ./intervals { Interval, Point }
import ./records { Record, is_numbered }

pub type RunSize = Int where it >= 1

// Run 0 is the first `run_size` records, run 1 is the next, and so on. The last may be shorter.
// The records are private, so that nobody can take one without reading its run.
pub type Input { records: List<Record>, pub readonly run_size: RunSize }
  claim is_numbered(@records)

pub type Run { pub readonly number: Size, pub readonly records: List<Record> }
  claim @records.is_sorted()

// All the records of one run that lie in `interval`, in order. That stays true of a batch however
// long it's on the network, and whoever owns the interval by then.
pub data Batch { run: Size, interval: Interval, records: List<Record> }

pub spec fn Input.run_of(self, record: Record) -> Int { record.rank.position / @run_size }

// The records in their original order, for claims to read.
pub spec fn Input.contents(self) -> [Record] { @records }

// The part of the right answer that lies in `interval`.
pub spec fn Input.sorted_in(self, interval: Interval) -> [Record] {
  @records.sorted().filter(record => interval.has(record.rank))
}

pub spec fn Run.is_true_to(self, source: Input) -> Bool {
  every record: Record {
    @records.count_of(record)
      == if source.run_of(record) == @number { source.records.count_of(record) } else { 0 }
  }
}

// True if the batch has just the input's records that are in its run and in its interval, each as
// often as the input has it.
pub spec fn Batch.is_true_to(self, source: Input) -> Bool {
  every record: Record {
    @records.count_of(record)
      == if @interval.has(record.rank) and source.run_of(record) == @run {
        source.records.count_of(record)
      } else {
        0
      }
  }
}

pub fn Input.new(take records: List<Record>, run_size: RunSize) -> Input {
  proved require is_numbered(records)
  claim result.contents() == records and result.run_size == run_size

  Input { records, run_size }
}

pub fn Input.record_count(self) -> Size { @records.size }

pub fn Input.run_count(self) -> Size { @records.size.ceil_div(@run_size) }

fn Input.stored_run(self, number: Size) -> [Record] {
  @records[number * @run_size..].first_items(@run_size)
}

pub fn Input.read_run(self, number: Size) -> Run {
  require number < @run_count()
  claim result.number == number and is_permutation(result.records, @stored_run(number))
  claim result.is_true_to(self)

  Run { number, records: @stored_run(number).sorted() }
}

pub fn Run.batch_for(self, interval: Interval) -> Batch {
  claim result.run == @number and result.interval == interval
  claim result.records == @records.filter(record => interval.has(record.rank))
  claim result.records.is_sorted()
  claim every source: Input {
    if @is_true_to(source) { result.is_true_to(source) }
  }

  first = @records.partition_point(record => record.rank.is_below(interval.start))
  end = first + @records[first..].partition_point(record => interval.ends_after(record.rank))
  prove every i in 0..@records.size { (i < first) == (@records[i].rank < interval.start.value) }
  prove every i in 0..@records.size { (first <= i < end) == interval.has(@records[i].rank) }
  proof stretch_is_filter(@records, first, end, record => interval.has(record.rank))
  Batch { run: @number, interval, records: @records[first..end] }
}

// If the items that pass a test are all together, filtering is slicing.
pub proof fn stretch_is_filter<T: Exact>(list: [T], first: Int, end: Int, passes: fn(T) -> Bool) {
  require 0 <= first <= end <= list.size
  require every i in 0..list.size { passes(list[i]) == (first <= i < end) }
  claim identical(list.filter(passes), list[first..end])

  if list.size > 0 {
    spec last = list.size - 1
    stretch_is_filter(list[..last], min(first, last), min(end, last), passes)
  }
}

// Returns the ranks of `wanted` different records from `runs`, or of them all if there are fewer.
// It draws one from each of that many equal stretches, so that no part of the input is passed over.
pub fn Input.sample(self, runs: [Size], wanted: Size, edit rng: random.Rng) -> List<Point> {
  require runs.is_sorted()
  claim result.size <= wanted

  available = runs.sum(run => @stored_run(run).size)
  count = min(wanted, available)
  var sample = List<Point>()
  for stretch in 0..count {
    index = rng.between(stretch * available / count, (stretch + 1) * available / count - 1)
    sample.push(Frozen.of(@stored_run(runs[index / @run_size])[index % @run_size].rank))
  }

  sample
}
