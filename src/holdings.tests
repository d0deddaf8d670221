import ./fixtures { input_of, keys_of, point, span, two_runs }
import ./intervals { everything }

fn batch_of(source: Input, run: Size, interval: Interval = everything()) -> Batch {
  source.read_run(run).batch_for(interval)
}

test "a holding is complete and sorted once every run has arrived, in any order" {
  var holding = Holding(everything(), 2)
  expect not holding.absorb(batch_of(two_runs(), 1), 8) and not holding.is_complete()
  expect not holding.wants(batch_of(two_runs(), 1))
  expect not holding.absorb(batch_of(two_runs(), 0), 8) and holding.is_complete()
  expect keys_of(holding.records) == "abcdefgh"
}

test "a batch for a wider interval is trimmed, and one for a part is refused" {
  var holding = Holding(span("b", "d"), 1)
  expect not holding.wants(batch_of(input_of("dcba"), 0, each(span("a", "c"), span("c", ""))))
  expect not holding.absorb(batch_of(input_of("dcba"), 0), 2)
  expect keys_of(holding.records) == "bc"
}

test "an overflow on the last batch keeps all that fits" {
  var holding = Holding(everything(), 1)
  expect holding.absorb(batch_of(input_of("dcba"), 0), 3)
  expect keys_of(holding.records) == "abc" and holding.interval == span("", "d")
}

test "an early overflow leaves room for the runs to come" {
  var holding = Holding(everything(), 3)
  source = input_of("hfdbgecazaya")
  expect not holding.absorb(batch_of(source, 0), 6)
  expect holding.absorb(batch_of(source, 1), 6)
  expect keys_of(holding.records) == "abc" and holding.interval.end == point("d", 2)
  expect not holding.absorb(batch_of(source, 2), 6)
  expect keys_of(holding.records) == "aaabc"
}

test "an overflow divides a flood of one key by position" {
  var holding = Holding(everything(), 1)
  expect holding.absorb(batch_of(input_of("kkkk"), 0), 2)
  expect holding.records.map(record => record.rank.position) == [0, 1]
  expect holding.interval.end == point("k", 2)
}

test "with no room, it keeps only the stretch before its first record" {
  var holding = Holding(everything(), 1)
  expect holding.absorb(batch_of(input_of("b"), 0), 0)
  expect holding.records.is_empty() and holding.interval == span("", "b")
}
