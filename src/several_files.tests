// Several files, which are sorted as one input and named wherever a line is.
import server/scenarios { CommandResult, run_command }
import ./commands { days, perfect_network, refusal, with_tool }

test "records that tie come out in the order of their files as given" with scenarios {
  with_tool(days, () => {
    expect run_command("wed.tsv mon.tsv tue.tsv --nodes 4,6,4,3 --crash 1@30 --show records")
      == CommandResult {
        stdout: "apple\tw1\nfig\tt2\nkiwi\tm2\nkiwi\tt3\npear\tw2\npear\tm1\npear\tm3\npear\tt1\n",
      }
  })
}

test "a file that's named twice is read twice" with scenarios {
  with_tool([("a.tsv", "a1\t7\na2\t\na3\t10\n"), ("b.tsv", "b1\t007.0\nb2\t-2\n")], () => {
    expect run_command("a.tsv b.tsv a.tsv --nodes 6,6 --key 2:number:desc --show records")
      == CommandResult { stdout: "a3\t10\na3\t10\na1\t7\nb1\t007.0\na1\t7\nb2\t-2\na2\t\na2\t\n" }
  })
}

// The one node has room for two records, so a header that took any would get a sort refused.
table Pair        | options: Str              | first: Str | second: Str           | output: Str {
  unfinished_line | ""                        | "b"        | "a"                   | "a\nb\n"
  no_header       | ""                        | "id\n"     | "id\n"                | "id\nid\n"
  both_empty      | "--header"                | ""         | ""                    | ""
  one_header      | "--header"                | "id\nb\na" | ""                    | "id\na\nb\n"
  late_header     | "--header --key id"       | ""         | "id\nb\na\n"          | "id\na\nb\n"
  bare_header     | "--header --key id"       | "id"       | "id\nb\na\n"          | "id\na\nb\n"
  two_headers     | "--header --key n:number" | "n\n10\n"  | "n\n9\n"              | "n\n9\n10\n"
  from_windows    | "--header"                | "id\nb\n"  | "\u{feff}id\r\na\r\n" | "id\na\r\nb\n"
  blank_header    | "--header"                | "\nb\n"    | "\na\n"               | "\na\nb\n"
  further_down    | "--header"                | "id\nid\n" | "id\nid\n"            | "id\nid\nid\n"
}

test "lines never run together, and no file's header is sorted" with scenarios {
  pair = each(Pair.all)
  with_tool([("a", pair.first), ("b", pair.second)], () => {
    expect run_command("a b --nodes 3 --show records {pair.options}", input: "unread\n")
      == CommandResult { stdout: pair.output }
  })
}

test "headings name each file as it was given" with scenarios {
  expected = """
    piece 1: node 0, 3 records, from "fig" (late/tue.tsv line 2) to "kiwi" (late/tue.tsv line 3)
      fig\tt2
      kiwi\tm2
      kiwi\tt3
    piece 2: node 1, 3 records, from "pear" (mon.tsv line 1) to "pear" (late/tue.tsv line 1)
      pear\tm1
      pear\tm3
      pear\tt1

    node  capacity  peak  output  sent  received
    0            5     4       3     2         2
    1            4     3       3     2         2

    messages  sent  lost  duplicated  undeliverable
    batches     12     0           0              0
    control     19     0           0              0

    batches: 12 stored, 0 trimmed, 0 overflowed, 0 repeated, 0 outdated, 0 still in flight
    records: 6 sorted, 4 sent, 2 passed within a node
    finished in 8 ticks, after 1 plan

    """

  command = "mon.tsv none.tsv late/tue.tsv --nodes 5,4 {perfect_network}"
  with_tool(days, () => {
    expect run_command(command) == CommandResult { stdout: expected }
  })
}

test "dividing points name their files" with scenarios {
  expected = """
    tick 1: node 0 announces plan 1: node 0 | "kiwi" (mon.tsv line 2) | node 1 | "pear" (mon.tsv line 3) | node 2
    batches: 24 stored, 0 trimmed, 0 overflowed, 0 repeated, 0 outdated, 0 still in flight
    records: 8 sorted, 5 sent, 3 passed within a node
    finished in 8 ticks, after 1 plan

    """

  command = "mon.tsv tue.tsv wed.tsv --nodes 4,4,4 {perfect_network} --show timeline"
  with_tool(days, () => {
    expect run_command(command) == CommandResult { stdout: expected }
  })
}

test "an empty file counts as one of two" with scenarios {
  expected = """
    piece 1: node 0, 3 records, from "fig" (tue.tsv line 2) to "pear" (tue.tsv line 1)

    node  capacity  peak  output  sent  received
    0            5     3       3     0         0

    messages  sent  lost  duplicated  undeliverable
    batches      3     0           0              0
    control      0     0           0              0

    batches: 3 stored, 0 trimmed, 0 overflowed, 0 repeated, 0 outdated, 0 still in flight
    records: 3 sorted, 0 sent, 3 passed within a node
    finished in 11 ticks, after 1 plan

    """

  command = "none.tsv tue.tsv --nodes 5 --show summary"
  with_tool(days, () => {
    expect run_command(command) == CommandResult { stdout: expected }
  })
}

test "a name is shown as given, but can't break a line" with scenarios {
  (name, shown) = each((`é "1" \.tsv`, `é "1" \.tsv`), ("a\tb", "a\tb"), ("a\n\u{1b}", `a\x0a\x1b`))
  with_tool([(name, "x\n")], () => {
    command = "'./{name}' '{name}' --nodes 3"
    expect run_command(command).stdout.lines()[0]
      == "piece 1: node 0, 2 records, from \"x\" (./{shown} line 1) to \"x\" ({shown} line 1)"
    expect run_command("{command} --key 1:number")
      == refusal(2, "./{shown} line 1: \"x\" isn't a number")
  })
}
