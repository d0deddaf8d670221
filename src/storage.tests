import ./fixtures { keys_of, point, span, two_runs }
import ./intervals { everything }

fn Storage.deliver(edit self, run: Size, interval: Interval) -> Receipt {
  require two_runs().run_size <= @capacity - @room

  @receive(two_runs().read_run(run).batch_for(interval))
}

fn Storage.contents(self) -> List<Text> { @holdings.map(holding => keys_of(holding.records)) }

fn owning(owned: [Interval], room: Size) -> Storage {
  var storage = Storage(room + 4, 4)
  storage.own(owned, 2)
  storage
}

test "says what became of each batch" {
  var storage = owning([span("c", "f")], 9)
  expect storage.deliver(0, span("a", "d")) == :outdated
  expect storage.deliver(0, span("c", "f")) == :stored
  expect storage.deliver(0, span("c", "f")) == :repeated
  expect storage.deliver(1, everything()) == :trimmed
  expect storage.contents() == ["cde"]
}

test "the holdings share the room" {
  var storage = owning([span("", "e"), span("e", "")], 5)
  for run in 0..2 { expect storage.deliver(run, span("", "e")) == :stored }
  expect storage.deliver(0, span("e", "")) == :overflowed
  expect storage.contents() == ["abcd", "f"]
}

test "a holding that has to give up its whole interval is dropped" {
  var storage = owning([Interval { start: point("b", 3), end: none }], 0)
  expect storage.deliver(0, everything()) == :overflowed and storage.holdings.is_empty()
}

test "the peak counts the run or the batch in hand" {
  var storage = owning([everything()], 8)
  _ = storage.read_run(two_runs(), 0)
  expect storage.peak == 4
  for run in [0, 1, 1] { _ = storage.deliver(run, everything()) }
  expect storage.kept() == 8 and storage.peak == 12
}

test "a new plan keeps what was gathered for its intervals, and drops the rest" {
  var storage = owning([span("", "c"), span("c", "e"), span("e", "")], 9)
  for interval in [span("", "c"), span("c", "e"), span("e", "")] {
    expect storage.deliver(0, interval) == :stored
  }

  storage.own([span("", "d"), span("e", "g")], 2)
  expect storage.holdings.map(holding => holding.interval) == [span("", "c"), span("e", "g")]
  expect storage.contents() == ["b", ""]
}
