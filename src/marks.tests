// Byte order marks and Windows line ends, which are printed but are no part of any key.
import server/scenarios { CommandResult, run_command }
import ./commands { perfect_network, with_tool }

test "a Windows line end is no part of a key" with scenarios {
  end = each("\n", "")
  with_tool(() => {
    expect run_command("--nodes 3 --key 2 --show records", input: "1\tx\r\n2\tx{end}")
      == CommandResult { stdout: "1\tx\r\n2\tx\n" }
    expect run_command("--nodes 3 --key 2", input: "1\tx\r\n2\tx\r\r{end}").stdout.lines()[0]
      == `piece 1: node 0, 2 records, from "x" (line 1) to "x�" (line 2)`
  })
}

table Marked | options: Str                      | input: Str                     | output: Str {
  joined     | "--nodes 4,3"                     | "\u{feff}a\nc\n\u{feff}b\nd\n" | "\u{feff}a\n\u{feff}b\nc\nd\n"
  numbers    | "--nodes 5,4 --key 1:number:desc" | "\u{feff}2\r\n10\r\n\u{feff}\r\n\u{feff}2.0\n3\n2\n"
    | "10\r\n3\n\u{feff}2\r\n\u{feff}2.0\n2\n\u{feff}\r\n"
  elsewhere  | "--nodes 6,5 --key 1 --key 2"
    | "\u{feff}\u{feff}a\nb\r\r\nb\r\tx\nb\t\u{feff}a\nb\tz\r\n\u{feff}b\r\nb\n"
    | "\u{feff}b\r\nb\nb\tz\r\nb\t\u{feff}a\nb\r\r\nb\r\tx\n\u{feff}\u{feff}a\n"
}

test "one byte order mark that begins a line is no part of a key" with scenarios {
  marked = each(Marked.all)
  with_tool(() => {
    expect run_command("{marked.options} --show records", input: marked.input)
      == CommandResult { stdout: marked.output }
  })
}

test "headings, the timeline and messages show a key without its mark or line end" with scenarios {
  plain = "pear\nfig\nkiwi\napple\n"
  dressed = plain.lines().map(line => "\u{feff}{line}\r\n").join("")
  command = "--nodes 3,3 {each("--show summary", "--show timeline", "--key 1:number")}"
  with_tool(() => {
    expect run_command(command, input: dressed) == run_command(command, input: plain)
  })
}

test "each file may begin with a byte order mark" with scenarios {
  with_tool([("a.tsv", "\u{feff}a\nc\n"), ("b.tsv", "\u{feff}b\nd\n")], () => {
    expect run_command("a.tsv b.tsv --nodes 4,3 --show records")
      == CommandResult { stdout: "\u{feff}a\n\u{feff}b\nc\nd\n" }
  })
}

test "files with mixed line ends are sorted as one table" with scenarios {
  files: List<(Text, Text)> = [
    ("mon.tsv", "\u{feff}id\tcity\r\n1\tRome\r\n2\tOslo\r\n3\t\r\n4\tRome"),
    ("none.tsv", ""),
    ("tue.tsv", "id\tcity\n5\tOslo\n6\n7\tRome\n"),
  ]
  options = "--nodes 4,4,4 --cut-off 2@10..90 --header --key city --show records"
  with_tool(files, () => {
    expect run_command("mon.tsv none.tsv tue.tsv {options}") == CommandResult {
      stdout: "\u{feff}id\tcity\r\n3\t\r\n6\n2\tOslo\r\n5\tOslo\n1\tRome\r\n4\tRome\n7\tRome\n",
    }
  })
}

test "a marked header names the keys, and a carriage return inside a key is shown" with scenarios {
  expected = """
    header: \u{feff}id\tcity\r
    piece 1: node 0, 3 records, from "10", "Rome" (line 3) to "-1", "Be�rn" (line 4)
      10\tRome\r
      \u{feff}2\tOs\rlo\r
      -1\tBe\rrn\r

    node  capacity  peak  output  sent  received
    0            4     3       3     0         0

    messages  sent  lost  duplicated  undeliverable
    batches      3     0           0              0
    control      0     0           0              0

    batches: 3 stored, 0 trimmed, 0 overflowed, 0 repeated, 0 outdated, 0 still in flight
    records: 3 sorted, 0 sent, 3 passed within a node
    finished in 5 ticks, after 1 plan

    """

  input = "\u{feff}id\tcity\r\n\u{feff}2\tOs\rlo\r\n10\tRome\r\n-1\tBe\rrn\r\n"
  command = "--nodes 4 --header --key id:number:desc --key city {perfect_network}"
  with_tool(() => {
    expect run_command(command, input: input) == CommandResult { stdout: expected }
  })
}
