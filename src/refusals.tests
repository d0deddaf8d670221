// What the command refuses, in the order that it looks: options, files that it can't read, headers,
// keys, numbers and lack of room.
import server/scenarios { CommandResult, run_command, write_file }
import ./commands { days, lack_of_room, refusal, with_tool }

table BadOption | options: Str                    | message: Str {
  no_nodes      | ""                              | "--nodes is needed"
  empty_node    | "--nodes 9,0"                   | "--nodes has to list capacities of 1 or more, as in 400,250,150"
  large_batch   | "--nodes 9,3 --batch 4"         | "--batch is more than a node can hold"
  total_loss    | "--nodes 9 --loss 100"          | "--loss must be 0 to 99"
  long_delay    | "--nodes 9 --delay 65536"       | "--delay must be from 1 to 65535"
  no_delay      | "--nodes 9 --delay 0"           | "--delay must be from 1 to 65535"
  minus_delay   | "--nodes 9 --delay -1"          | "--delay must be from 1 to 65535"
  early_restart | "--nodes 9 --crash 0@5..5"      | "--crash has to be NODE@TICK, or NODE@TICK..LATER_TICK"
  unknown_node  | "--nodes 9 --cut-off 1@5"       | "an outage names a node that isn't there (they're numbered from 0)"
  empty_key     | "--nodes 1 --key ''"            | `--key "" has no column`
  bare_desc     | "--nodes 1 --key 1 --key :desc" | `--key ":desc" has no column`
  bare_number   | "--nodes 1 --key :number:desc"  | `--key ":number:desc" has no column`
  swapped       | "--nodes 1 --key 1:desc:number" | `--key "1:desc:number" names a column, but there's no header`
  column_zero   | "--nodes 1 --key 00:desc"       | `--key "00:desc" is column 0, but columns are counted from 1`
  far_column    | "--nodes 1 --header --key 3"    | `--key "3" is beyond the header's last column`
  unknown_name  | "--nodes 1 --header --key fig"  | `--key "fig" names a column that the header doesn't have`
  bare_name     | "--nodes 1 --key -a"            | `--key "-a" names a column, but there's no header`
}

test "refuses options that make no sense" with scenarios {
  with_tool(
    () => for bad in BadOption.all {
      expect run_command("in {bad.options}") == refusal(2, "{bad.message} (see --help)")
    }
  )
}

test "an option takes both ends of the range that its refusal gives" with scenarios {
  option = "--nodes 9 --show records {each("--loss", "--duplicates", "--delay")}"
  with_tool(() => {
    ends = run_command("{option} 99999").stderr.words().filter_map(word => word.to_int())
    expect ends.size == 2
    for end in ends {
      expect run_command("{option} {end}", input: "") == CommandResult {}
    }
  })
}

test "refuses input that it can't read" with scenarios {
  with_tool(() => {
    expect run_command("x --nodes 9") == refusal(2, "\"x\": no such file or folder")
    write_file("binary", [u8(0xff), '\n'])
    expect run_command("binary --nodes 9") == refusal(2, "binary isn't UTF-8")
    expect run_command("--nodes 9", input: [u8(0xff)]) == refusal(2, "the input isn't UTF-8")
  })
}

test "the first file that can't be read is named, ahead of any bad number" with scenarios {
  missing = refusal(2, `"tue.tsv": no such file or folder`)
  with_tool([("mon.tsv", "a\tx\n")], () => {
    // Only a join of these two would be UTF-8.
    write_file("start", [u8(0xc3)])
    write_file("end", [u8(0xa9)])
    options = "--nodes 9 --key 2:number"
    expect run_command("mon.tsv tue.tsv {options}") == missing
    expect run_command("mon.tsv tue.tsv start {options}") == missing
    expect run_command("mon.tsv start end tue.tsv {options}") == refusal(2, "start isn't UTF-8")
  })
}

const exports: List<(Text, Text)> = [
  ("mon.tsv", "id\tcity\n1\tRome\n2\tOslo\n"),
  ("tue.tsv", "city\tid\nBern\t3\n"),
  ("none.tsv", ""),
  ("blank.tsv", "\n"),
  ("marks.tsv", "\u{feff}\u{feff}id\tcity\n"),
  ("mark.tsv", "\u{feff}"),
  ("bad.tsv", "id\tn\na\t1e3\n"),
  ("windows.tsv", "\u{feff}id\tn\r\nb\t2\r\n"),
  ("bare.tsv", "c\t3\n"),
  ("wider.tsv", "id\tn\tnote\nd\t4\tx\n"),
]

test "a later file that can't be read is refused ahead of a header that differs" with scenarios {
  with_tool(exports, () => {
    write_file("binary", [u8(0xff)])
    expect run_command("mon.tsv tue.tsv x --nodes 9 --header")
      == refusal(2, `"x": no such file or folder`)
    expect run_command("mon.tsv tue.tsv binary --nodes 9 --header")
      == refusal(2, "binary isn't UTF-8")
  })
}

table Mismatch | options: Str                                | differs: Str | gave: Str {
  swapped      | "mon.tsv tue.tsv --key city --show records" | "tue.tsv"    | "mon.tsv"
  blank_first  | "none.tsv blank.tsv mon.tsv --key city"     | "mon.tsv"    | "blank.tsv"
  only_a_mark  | "mon.tsv mark.tsv"                          | "mark.tsv"   | "mon.tsv"
  two_marks    | "mon.tsv marks.tsv"                         | "marks.tsv"  | "mon.tsv"
  wider        | "windows.tsv wider.tsv"                     | "wider.tsv"  | "windows.tsv"
  no_header    | "bad.tsv none.tsv windows.tsv bare.tsv wider.tsv --key n:number" | "bare.tsv"
    | "bad.tsv"
}

test "a file that doesn't begin with the header is refused, ahead of a bad key or number"
    with scenarios {
  mismatch = each(Mismatch.all)
  with_tool(exports, () => {
    expect run_command("{mismatch.options} --nodes 9 --header")
      == refusal(2, "{mismatch.differs} line 1: doesn't match the header at {mismatch.gave} line 1")
  })
}

test "a table that's refused prints nothing, not even its header" with scenarios {
  command = "--header --show {each("records", "all")} --nodes"
  with_tool(() => {
    expect run_command(
      "{command} 2 --key 1 --key n:number",
      input: "id\tn\na\t1\nb\t\nc\t1e3\nd\tx\n",
    ) == refusal(2, `line 4: "1e3" isn't a number`)
    expect run_command("{command} 9 --key amount:number", input: "amount\tid\tamount\n1\ta\t2\n")
      == refusal(
        2,
        `--key "amount:number" names a column that the header has more than once (see --help)`,
      )
    expect run_command("{command} 9 --key id", input: "")
      == refusal(2, `--key "id" names a column, but there's no header (see --help)`)
    expect run_command("{command} 2,2", input: "id\nc\nb\na\n") == lack_of_room(records: 3, room: 2)
  })
}

test "the first bad number is refused, ahead of any lack of room" with scenarios {
  text = each("1e3", " ", `"5"`, `1\2`, "x".repeat(5000))
  with_tool(() => {
    expect run_command("--nodes 1 --key 1 --key 2:number", input: "b\t1\nc\t{text}\na\tx\n")
      == refusal(2, "line 2: \"{text}\" isn't a number")
  })
}

test "the first bad number is given by its file and line" with scenarios {
  files: List<(Text, Text)> = [
    ("mon.tsv", "a\t1\nb\t2\n"),
    ("tue.tsv", "c\t3\nd\t\ne\t5\nf\t1e3\n"),
    ("wed.tsv", "g\tx\n"),
    ("thu.tsv", "a\t1\ng\tx\n"),
  ]
  with_tool(files, () => {
    expect run_command("mon.tsv tue.tsv wed.tsv --nodes 3 --key 2:number")
      == refusal(2, `tue.tsv line 4: "1e3" isn't a number`)
    expect run_command("tue.tsv tue.tsv --nodes 3 --key 1:number --header")
      == refusal(2, `tue.tsv line 2: "d" isn't a number`)
    expect run_command("mon.tsv thu.tsv --nodes 3 --key 2:number --header")
      == refusal(2, `thu.tsv line 2: "x" isn't a number`)
    expect run_command("tue.tsv --nodes 3 --key 2:number")
      == refusal(2, `line 4: "1e3" isn't a number`)
  })
}

test "a sort that can't finish gives no pieces" with scenarios {
  with_tool(() => {
    expect run_command("in --nodes 8,8 --crash 1@30") == lack_of_room(records: 8, room: 7)
    expect run_command("--nodes 3", input: "k\n".repeat(400)) == lack_of_room(records: 400, room: 2)
    expect run_command("in --nodes 99 --crash 0@3") == refusal(1, "no node survives")
    expect run_command("--nodes 9,9 --crash 0@0 --cut-off 1@3", input: "b\na\n")
      == refusal(1, "no node survives")
  })
}

test "the nodes need room for all of the files" with scenarios {
  with_tool(days, () => {
    expect run_command("mon.tsv tue.tsv wed.tsv --nodes 5,4") == lack_of_room(records: 8, room: 7)
  })
}
