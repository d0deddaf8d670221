import ./fixtures { blank_status, points, span }

const job = Job { node_count: 3, record_count: 60 }
const first = Version { is_shared: true, number: 1, author: 0, made_at: 5 }

// By its sample, there are ten records before b, ten from b to c, and so on.
fn first_plan() -> Plan {
  Plan { version: first, pieces: [], readers: [0, 1, 2], sample: Sample(points("bcdef"), 60) }
}

fn status(node: NodeId, room: Size, holdings: [Progress]) -> Status {
  Status { ..blank_status(node), sent_at: 9, version: first, room, holdings }
}

fn half_done(start: Str, end: Str, count: Size, has_overflowed: Bool = false) -> Progress {
  interval = span(start, end)
  Progress { interval, count, missing: [false, true], missing_count: 1, has_overflowed }
}

fn complete(start: Str, end: Str, count: Size) -> Progress {
  Progress { ..half_done(start, end, count), missing: [false, false], missing_count: 0 }
}

// Writes each piece as its start, its owner and its end, as in "b<2>d".
fn outline(decision: Decision) -> Text {
  (word, pieces) = match decision {
    :wait => return "wait"
    :announce(plan) => ("plan {plan.version.number} read by {plan.readers}:", plan.pieces)
    :finish(pieces) => ("finish:", pieces)
  }

  var text = copy word
  for piece in pieces {
    end = piece.interval.end?.code.utf8_lossy() else ""
    text.add(" {piece.interval.start.code.utf8_lossy()}<{piece.owner}>{end}")
  }

  text
}

fn revised(statuses: [Status]) -> Text { outline(review(job, first_plan(), statuses, 0, 10)) }

test "the first plan pools the samples, and divides by room" {
  statuses = [(0, 20, "bf"), (1, 60, "ce"), (2, 40, "d")].map(((node, room, keys)) => {
    Status { ..status(node, room, []), version: no_version, sample: points(keys) }
  })

  expect outline(review(job, none, statuses, 0, 10)) == "plan 1 read by [0, 1, 2]: <0>b b<1>e e<2>"
}

test "a crashed node's interval is divided among the others, once they agree on the plan" {
  survivors = [status(0, 40, [half_done("", "c", 10)]), status(2, 20, [half_done("f", "", 5)])]
  expect revised(survivors) == "plan 2 read by [0, 2]: <0>c c<0>e e<2>f f<2>"
  expect revised([survivors[0], Status { ..survivors[1], version: no_version }]) == "wait"
}

test "a node isn't left out while another still hears it" {
  leader = status(0, 40, [half_done("", "c", 10)])
  other = status(2, 20, [half_done("f", "", 5)])
  expect revised([leader, Status { ..other, hears: [0, 1, 2] }]) == "wait"
  expect revised([leader, Status { ..other, hears: [0, 2] }]).starts_with("plan 2 read by [0, 2]")
}

test "what a node took alone is divided again, unless the others were down at the time" {
  version = Version { ..first, is_shared: false }
  plan = Plan { ..first_plan(), version, readers: [0] }
  alone = Status { ..status(0, 60, [half_done("", "", 30)]), version }
  (started_at, pieces) = each((5, "<0>d d<1>"), (6, "<0>"))
  other = Status { ..status(1, 60, []), version, started_at }
  expect outline(review(job, plan, [alone, other], 0, 10)) == "plan 2 read by [0, 1]: {pieces}"
}

test "what an overflowing node gave up goes to the others" {
  expect revised([
    status(0, 99, [half_done("", "b", 10, has_overflowed: true)]),
    status(1, 20, [half_done("d", "e", 5)]),
    status(2, 30, [half_done("e", "", 10)]),
  ]) == "plan 2 read by [0, 1, 2]: <0>b b<1>c c<2>d d<1>e e<2>"
}

test "room that one gap has taken isn't offered again for the next" {
  expect revised([status(0, 40, [complete("b", "f", 40)]), status(1, 12, []), status(2, 11, [])])
    == "plan 2 read by [0, 1, 2]: <1>b b<0>f f<2>"
}

test "a gap stays open while nobody has room" {
  full = [status(0, 20, [complete("", "c", 20)]), status(1, 10, [complete("c", "d", 10)])]
  expect revised(full + [status(2, 0, [])]) == "wait"
  expect revised(full) == "plan 2 read by [0, 1]: <0>c c<1>d"
}

test "the sort is finished when complete holdings have every record" {
  others = [status(0, 40, [complete("d", "", 30)]), status(1, 9, [])]
  expect revised(others + [status(2, 40, [half_done("", "d", 30)])]) == "wait"
  expect revised(others + [status(2, 40, [complete("", "d", 30)])]) == "finish: <2>d d<0>"
}

test "each node reads its own runs, and shares those of a node that's absent" {
  runs = List.filled_by(9, run => run)
  expect runs.map(run => reader_of(run, [0, 1, 2], 3)) == [0, 1, 2, 0, 1, 2, 0, 1, 2]
  expect runs.map(run => reader_of(run, [0, 2], 3)) == [0, 0, 2, 0, 2, 2, 0, 0, 2]
}
