import ./fixtures { input_of, keys_of, span }

test "each run is sorted by itself, and the last may be short" {
  input = input_of("dbcazyxwmk")
  expect input.run_count() == 3 and input_of("abcd").run_count() == 1
  expect input_of("").run_count() == 0
  expect [0, 1, 2].map(run => keys_of(input.read_run(run).records)) == ["abcd", "wxyz", "km"]
}

test "a batch has the run's records in an interval" {
  run = input_of("dbca").read_run(0)
  expect keys_of(run.batch_for(span("b", "d")).records) == "bc"
  expect keys_of(run.batch_for(span("c", "")).records) == "cd"
  expect run.batch_for(span("x", "z")).records.is_empty()
}

test "a sample has different records, from the given runs alone" (seed: Int, wanted: u8) {
  var rng = random.new(seed)
  positions = input_of("dbcazyxwmk").sample([0, 2], wanted, edit rng).map(point => point.position)
  expect positions.size == min(wanted, 6) and Set.of(positions).size == positions.size
  expect positions.all(position => position < 4 or position >= 8)
}
