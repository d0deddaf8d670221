const perfect = Conditions { loss: 0, duplication: 0, max_delay: 1 }
const rough = Conditions { loss: 20, duplication: 20, max_delay: 5 }

type Shape = shuffled | ascending | descending | few_keys | flood

// Makes `count` lines that each have a key of four digits, and then their own position.
fn lines_of(shape: Shape, count: Size) -> List<Text> {
  var rng = random.new(count), lines = List<Text>()
  for position in 0..count {
    key = match shape {
      :shuffled => rng.below(10_000)
      :ascending => position
      :descending => count - position
      :few_keys => rng.below(3)
      :flood => 7
    }

    lines.push("{key.zero_pad(4)}\t{position}")
  }

  lines
}

fn setup_of(capacities: Capacities, conditions: Conditions = rough) -> Setup {
  Setup { capacities, sample_size: 100, conditions, seed: 1 }
}

// Sorts the lines, and checks the spec's rules without the program's own idea of the order.
fn checked_sort(lines: [Text], run_size: input.RunSize, setup: Setup) -> Outcome {
  outcome = sort(Input { records: records.parse(lines.join("\n")), run_size }, setup)
  output = outcome.pieces.flat_map(piece => piece.records.map(record => record.line()))
  expect output == lines.sorted_by(line => line[..4])

  totals = outcome.totals
  for id, capacity in setup.capacities {
    expect outcome.held_by(id) <= totals.nodes[id].peak <= capacity
  }

  // Every batch is accounted for.
  expect totals.batches.sent + totals.batches.duplicated
    == totals.batches.lost + totals.receipts.values().sum() + totals.batches_in_flight
  outcome
}

fn Outcome.held_by(self, id: NodeId) -> Int {
  @pieces.filter(piece => piece.owner == id).sum(piece => piece.records.size)
}

test "the pieces are in proportion to capacity, even in a flood of one key" {
  outcome = checked_sort(lines_of(each(Shape.all), 3000), 10, setup_of([760, 1510, 2260]))
  expect outcome.totals.plans == 1 and outcome.pieces.size == 3
  for id, share in [500, 1000, 1500] { expect (outcome.held_by(id) - share).abs() < 150 }
}

test "on a perfect network, each record is sent once" {
  totals = checked_sort(lines_of(:shuffled, 900), 10, setup_of([500, 500, 500], perfect)).totals
  sent = totals.nodes.sum(node => node.records_sent)
  expect sent + totals.local_records == 900
  expect totals.nodes.sum(node => node.records_received) == sent
}

test "an overflowing receiver's interval is divided while its batches are still on the way" {
  // With no sample, the first plan gives everything to the largest node.
  setup = Setup { ..setup_of([400, 600, 500]), sample_size: 0 }
  outcome = checked_sort(lines_of(each(Shape.all), 1200), 5, setup)
  expect outcome.totals.batches_that_were(:overflowed) > 0
  expect outcome.totals.batches_that_were(:trimmed) > 0
  expect [0, 1, 2].all(id => outcome.held_by(id) > 0)
}

test "the sort finishes with no room to spare, and is refused with less" {
  setup = Setup { ..setup_of([105, 5, 35, 175]), sample_size: each(0, 3, 100) }
  shape = each(Shape.all)
  _ = checked_sort(lines_of(shape, 300), 5, setup)
  expect checked_sort(lines_of(shape, 301), 5, setup) fails NoRoom { room: 300 }
}

test "one node will do, and so will no records" {
  expect checked_sort(lines_of(:shuffled, 9), 1, setup_of([10])).pieces.size == 1
  expect checked_sort([], 1, setup_of([1, 1])).pieces.is_empty()
}

test "a seed repeats its run" {
  lines = lines_of(:shuffled, 200)
  setup = setup_of([100, 150])
  expect checked_sort(lines, 5, setup) == checked_sort(lines, 5, setup)
  expect checked_sort(lines, 5, setup) != checked_sort(lines, 5, Setup { ..setup, seed: 2 })
}
