// What the command prints for one input: its pieces and timeline, then its keys, then its header.
// Its other tests are in faults, marks, several_files, refusals and model.tests.
import server/scenarios { CommandResult, run_command }
import ./commands { fruit, perfect_network, with_tool }

test "prints the pieces and the totals" with scenarios {
  expected = """
    piece 1: node 0, 2 records, from "apple" (line 4) to "fig" (line 2)
      apple\t4
      fig\t2
    piece 2: node 1, 5 records, from "kiwi" (line 8) to "pear" (line 6)
      kiwi\t8
      pear\t1
      pear\t3
      pear\t5
      pear\t6
    piece 3: node 2, 1 record, from "pear" (line 7) to "pear" (line 7)
      pear\t7

    node  capacity  peak  output  sent  received
    0            4     3       2     2         1
    1            7     5       5     1         3
    2            3     2       1     2         1

    messages  sent  lost  duplicated  undeliverable
    batches     24     0           0              0
    control     53     0           0              0

    batches: 24 stored, 0 trimmed, 0 overflowed, 0 repeated, 0 outdated, 0 still in flight
    records: 8 sorted, 5 sent, 3 passed within a node
    finished in 8 ticks, after 1 plan

    """

  with_tool(() => {
    command = "in --nodes 4,7,3 {perfect_network}"
    expect run_command(command) == CommandResult { stdout: expected }
    expect run_command("{command} --show summary").stdout.lines()
      == expected.lines().filter(line => not line.starts_with("  "))
  })
}

test "prints just the records, from a file or standard input" with scenarios {
  with_tool(() => {
    expect run_command("in --nodes 4,6,4,3 --crash 1@30 --cut-off 0@9..90 --show records").stdout
      == "apple\t4\nfig\t2\nkiwi\t8\npear\t1\npear\t3\npear\t5\npear\t6\npear\t7\n"
    expect run_command("--nodes 2,2 --show records", input: "y\nx")
      == CommandResult { stdout: "x\ny\n" }
    expect run_command("--nodes 1 --show records", input: "") == CommandResult {}
  })
}

test "the timeline shows each plan, and what led to it" with scenarios {
  expected = """
    tick 0: node 0 crashes
    tick 9: node 1 announces plan 1: node 1
    tick 17: node 1 overflows, and gives up the top of an interval
    tick 18: node 1 announces plan 2: node 1 | "pear" (line 5) | node 1
    tick 22: node 1 overflows, and gives up the top of an interval
    tick 23: node 1 overflows, and gives up the top of an interval
    tick 70: node 0 restarts
    tick 72: node 0 announces plan 3: node 1 | "pear" (line 5) | node 1 | "pear" (line 6) | node 0
    batches: 21 stored, 0 trimmed, 3 overflowed, 0 repeated, 0 outdated, 0 still in flight
    records: 8 sorted, 1 sent, 12 passed within a node
    finished in 79 ticks, after 3 plans

    """

  with_tool(() => {
    expect run_command(
      "in --nodes 4,7 --samples 0 --crash 0@0..70 {perfect_network} --show timeline"
    ) == CommandResult { stdout: expected }
  })
}

test "the timeline shows a stretch that nobody has room for" with scenarios {
  with_tool(() => {
    timeline = run_command("in --nodes 5,5 --crash 1@20..300 --show timeline").stdout
    expect timeline.lines()[2]
      == `tick 65: node 0 announces plan 2: node 0 | "pear" (line 3) | nobody`
  })
}

test "the default batch leaves room for an input that only just fits" with scenarios {
  input = List.filled_by(400, number => "{number.zero_pad(3)}\n").join("")
  nodes = each("--nodes 201,201", "--nodes 201,201,900 --crash 2@20")
  with_tool(() => {
    expect run_command("{nodes} --show records", input: input) == CommandResult { stdout: input }
  })
}

test "one tiny node doesn't make the others send a batch for each record" with scenarios {
  input = List.filled_by(3000, number => "{number.zero_pad(4)}\n").join("")
  with_tool(() => {
    summary = run_command("--nodes 2000,2000,2 --show summary", input: input).stdout
    row = summary.lines().first_where(line => line.starts_with("batches ")) else never
    expect row.words().get(1)?.replace(",", "").to_int() is some(sent) and sent < 1000
    expect run_command("--nodes 2000,2000,2 --show timeline", input: input).stdout.lines()[0]
      == "tick 0: node 2 sits out, since it can't hold a batch"
  })
}

// Keys that tie, or that begin with one another. A byte below the tab would put "a\u{1}" ahead of
// "a\t…" if whole lines were compared.
table OddKey  | spelling: Str {
  blank       | ""
  short       | "a"
  control     | "a\u{1}"
  spaced      | "a b"
  with_return | "a\r"
  capital     | "B"
  accented    | "é"
  ten         | "10"
  nine        | "9"
}

type OddLines = List<(OddKey, Bool)> where it.size <= 24

test "prints each line just as it came, in a stable order" (drawn: OddLines) with scenarios {
  var lines = List<(Text, Text)>()
  for position, (key, has_rest) in drawn {
    rest = if has_rest { "\t{99 - position}\t" } else { "" }
    text = if has_rest { key.spelling } else { key.spelling.trim_suffix("\r") }
    lines.push((text, "{key.spelling}{rest}\n"))
  }

  input = lines.map(line => line.1).join("")
  expected = lines.sorted_by(line => line.0).map(line => line.1).join("")
  with_tool(() => {
    expect run_command("--nodes 9,5,11,7 --crash 1@20 --show records", input: input)
      == CommandResult { stdout: expected }
  })
}

test "--key 1 is the default, down to the plans and the totals" with scenarios {
  command = "--nodes 1,4,7 --samples {each(0, 100)} --show {each("all", "timeline")}"
  with_tool(() => {
    expect run_command("{command} --key 1", input: "\n{fruit}")
      == run_command(command, input: "\n{fruit}")
  })
}

test "sorts by several keys, each in its own direction" with scenarios {
  input = "1\ta\tz\n2\n3\tab\tb\n4\t\ta\n5\ta\tb\n6\té\n7\ta\tb\n8\tB\ta\n"
  expected = "6\té\n3\tab\tb\n5\ta\tb\n7\ta\tb\n1\ta\tz\n8\tB\ta\n2\n4\t\ta\n"
  with_tool(() => {
    expect run_command("--nodes 4,4,4 --loss 30 --key 2:desc --key 3 --show records", input: input)
      == CommandResult { stdout: expected }
  })
}

test "sorts numbers by their exact value" with scenarios {
  (nines, round) = ("9".repeat(40), "1{"0".repeat(40)}")
  input = "9007199254740993\n\n0.10000000000000000001\n0\n-1.5\n{round}\n9007199254740992\n-0.0\n"
    + "-10\n0.1\n-1.55\n{nines}\n+00\n-1\n"
  expected = "-10\n-1.55\n-1.5\n-1\n0\n-0.0\n+00\n0.1\n0.10000000000000000001\n"
    + "9007199254740992\n9007199254740993\n{nines}\n{round}\n\n"
  with_tool(() => {
    expect run_command("--nodes 8,6,5 --key 1:number --show records", input: input)
      == CommandResult { stdout: expected }
  })
}

test "a flood of one number is divided, and shown as each line has it" with scenarios {
  input = "7\n007\n7.0\r\n+7\n"
  with_tool(() => {
    expect run_command("--nodes 3,3 --key 1:number:desc --show summary", input: input).stdout
        .lines()[..2]
      == [
        `piece 1: node 0, 2 records, from "7" (line 1) to "007" (line 2)`,
        `piece 2: node 1, 2 records, from "7.0" (line 3) to "+7" (line 4)`,
      ]
  })
}

test "headings and dividing points show every key, in the order of the keys" with scenarios {
  command = "in --nodes 5,5 --key 2:desc --key 1 --key 3"
  with_tool(() => {
    expect run_command("{command} --show summary").stdout.lines()[..2] == [
      `piece 1: node 0, 4 records, from "8", "kiwi", "" (line 8) to "5", "pear", "" (line 5)`,
      `piece 2: node 1, 4 records, from "4", "apple", "" (line 4) to "1", "pear", "" (line 1)`,
    ]
    expect run_command("{command} --show timeline").stdout
      .lines()[0]
      .ends_with(`plan 1: node 0 | "4", "apple", "" (line 4) | node 1`)
  })
}

table Export   | options: Str         | input: Str | output: Str {
  by_country   | "--nodes 5,6,4,3 --crash 1@30 --key country --key amount:number:desc"
    | "order\tcountry\tamount\nh\tUS\t9\ng\tDE\t12.50\nf\tUS\t100\ne\tDE\t\nd\tUS\t-3\nc\tDE\t12.5\nb\tDE\t80\na\tUS\t9.00\n"
    | "order\tcountry\tamount\nb\tDE\t80\ng\tDE\t12.50\nc\tDE\t12.5\ne\tDE\t\nf\tUS\t100\nh\tUS\t9\na\tUS\t9.00\nd\tUS\t-3\n"
  flood        | "--nodes 4,4,4 --batch 1 --cut-off 0@20..200 --key 2:number:desc"
    | "id\tn\ni\t7\nh\t007\ng\t7.0\nf\t+7\ne\t7.01\nd\t7\nc\t+07.00\nb\t7\na\t07\n"
    | "id\tn\ne\t7.01\ni\t7\nh\t007\ng\t7.0\nf\t+7\nd\t7\nc\t+07.00\nb\t7\na\t07\n"
  from_windows | "--nodes 4,3 --key time:ms:number --key name:desc"
    | "\u{feff}name\ttime:ms\r\nann\t10\r\nbo\t\r\ncy\t9\r\ndi\t10.0\r\n"
    | "\u{feff}name\ttime:ms\r\ncy\t9\r\ndi\t10.0\r\nann\t10\r\nbo\t\r\n"
  just_fits    | "--nodes 3"          | "z\nb\na"  | "z\na\nb\n"
  only_header  | "--nodes 1 --key id" | "id"       | "id\n"
  blank_lines  | "--nodes 2"          | "\n\n"     | "\n\n"
  empty        | "--nodes 1 --key 5"  | ""         | ""
}

test "the header is printed first, and can name the keys" with scenarios {
  export = each(Export.all)
  with_tool(() => {
    expect run_command("{export.options} --header --show records", input: export.input)
      == CommandResult { stdout: export.output }
  })
}

test "a header changes nothing but the first line and the line numbers" with scenarios {
  show = each("all", "summary", "timeline")
  command = "--nodes 4,7 --samples 0 --crash 0@0..70 --show {show}"
  with_tool(() => {
    var expected = copy run_command(command, input: fruit).stdout
    for line in reverse 1..9 {
      expected = expected.replace("(line {line})", "(line {line + 1})")
    }

    if show == "all" { expected = "header: name\tid\r\n{expected}" }
    expect run_command("{command} --header", input: "name\tid\r\n{fruit}")
      == CommandResult { stdout: expected }
  })
}
