// Whole sorts in which nodes are cut off, crash or sit out, down to their ticks and totals.
import server/scenarios { CommandResult, run_command }
import ./commands { perfect_network, with_tool }

// The lines that `seq -w` prints.
fn counting_to(last: Size) -> Text {
  List.filled_by(last, index => "{(index + 1).zero_pad("{last}".size)}\n").join("")
}

test "a node that was cut off takes up the plan that the others share" with scenarios {
  expected = """
    tick 1: node 0 announces plan 1: node 0 | "11" (line 11) | node 1 | "21" (line 21) | node 2 | "31" (line 31) | node 3
    tick 12: node 0 announces plan 2: node 0 | "11" (line 11) | node 1 | "21" (line 21) | node 2 | "31" (line 31) | node 0 | "34" (line 34) | node 1 | "38" (line 38) | node 2
    tick 12: node 3 announces plan 2: node 3 | "31" (line 31) | node 3
    tick 22: node 0 announces plan 3: node 0 | "11" (line 11) | node 1 | "21" (line 21) | node 2 | "31" (line 31) | node 0 | "34" (line 34) | node 1 | "38" (line 38) | node 2
    batches: 268 stored, 0 trimmed, 0 overflowed, 6 repeated, 3 outdated, 0 still in flight
    records: 40 sorted, 46 sent, 23 passed within a node
    finished in 30 ticks, after 4 plans

    """

  command = "--nodes 41,41,41,41 --cut-off 3@4..20 {perfect_network} --show timeline"
  with_tool(() => {
    expect run_command(command, input: counting_to(40)) == CommandResult { stdout: expected }
  })
}

test "two nodes that lost touch divide the input again" with scenarios {
  expected = """
    tick 1: node 0 announces plan 1: node 0 | "21" (line 21) | node 1
    tick 12: node 0 announces plan 2: node 0 | "21" (line 21) | node 0
    tick 12: node 1 announces plan 2: node 1 | "21" (line 21) | node 1
    tick 21: node 0 announces plan 3: node 0 | "21" (line 21) | node 1
    batches: 115 stored, 0 trimmed, 0 overflowed, 0 repeated, 5 outdated, 0 still in flight
    records: 40 sorted, 26 sent, 42 passed within a node
    finished in 44 ticks, after 4 plans

    """

  command = "--nodes 41,41 --cut-off 1@4..20 {perfect_network} --show timeline"
  with_tool(() => {
    expect run_command(command, input: counting_to(40)) == CommandResult { stdout: expected }
  })
}

test "a node that was alone because the other was down keeps what it has" with scenarios {
  expected = """
    tick 0: node 0 crashes
    tick 9: node 1 announces plan 1: node 1
    tick 15: node 1 overflows, and gives up the top of an interval
    tick 16: node 1 announces plan 2: node 1 | "d" (line 5) | node 1
    tick 20: node 1 overflows, and gives up the top of an interval
    tick 21: node 1 overflows, and gives up the top of an interval
    tick 40: node 0 restarts
    tick 42: node 0 announces plan 3: node 1 | "d" (line 5) | node 1 | "e" (line 1) | node 0
    batches: 15 stored, 0 trimmed, 3 overflowed, 0 repeated, 0 outdated, 0 still in flight
    records: 6 sorted, 0 sent, 11 passed within a node
    finished in 48 ticks, after 3 plans

    """

  command = "--nodes 4,5 --samples 0 --crash 0@0..40 {perfect_network} --show timeline"
  with_tool(() => {
    expect run_command(command, input: "e\nb\nf\na\nd\nc\n") == CommandResult { stdout: expected }
  })
}

test "a node that sits out is planned around" with scenarios {
  expected = """
    tick 0: node 1 sits out, since it can't hold a batch
    tick 9: node 0 announces plan 1: node 0 | "200" (line 200) | node 2
    batches: 400 stored, 0 trimmed, 0 overflowed, 0 repeated, 0 outdated, 0 still in flight
    records: 400 sorted, 199 sent, 201 passed within a node
    finished in 114 ticks, after 1 plan

    """

  command = "--nodes 300,1,300 {perfect_network} --show timeline"
  with_tool(() => {
    expect run_command(command, input: counting_to(400)) == CommandResult { stdout: expected }
  })
}

test "the totals count a crash and a cut-off on a bad network" with scenarios {
  expected = """
    piece 1: node 1, 8 records, from "01" (line 1) to "08" (line 8)
    piece 2: node 2, 6 records, from "09" (line 9) to "14" (line 14)
    piece 3: node 1, 9 records, from "15" (line 15) to "23" (line 23)
    piece 4: node 2, 7 records, from "24" (line 24) to "30" (line 30)

    node  capacity  peak  output  sent  received
    0           30     6       0     5         1
    1           20    18      17    24        12
    2           15    13      13    28         9

    messages  sent  lost  duplicated  undeliverable
    batches    244    50          28             67
    control    114    32          23             45

    batches: 133 stored, 0 trimmed, 0 overflowed, 22 repeated, 0 outdated, 0 still in flight
    records: 30 sorted, 57 sent, 21 passed within a node
    finished in 116 ticks, after 2 plans

    """

  command = "--nodes 30,20,15 --crash 0@20 --cut-off 1@15..30 --loss 30 --duplicates 30 --seed 7 --show summary"
  with_tool(() => {
    expect run_command(command, input: counting_to(30)) == CommandResult { stdout: expected }
  })
}
