// The command. It's the only module that reads or prints.
import cli
import io
import system
import ./choices { BadKey }
import ./cluster
import ./input { Input }
import ./options { Options }
import ./records { is_sorting_of }
import ./report
import ./setups { Failure }
import ./tables { BadLine, File, OtherHeader, Table }

fn explain(failure: Failure, source: Input) -> LogLine {
  match failure {
    :no_nodes_left => "no node survives"
    :too_little_room(room) => "the input has {source.record_count()} records, but the surviving nodes have room for {room}, after each sets aside {source.run_size} for a batch"
  }
}

// Quotes text as a heading does. A log line would escape its quotes, and cut a long text short.
fn quoted(text: Str) -> LogLine { system.unquoted_line("\"{text}\"") }

fn refuse_key(bad: BadKey) -> u8 {
  reason = system.unquoted_line(bad.mistake.reason)
  cli.report(cli.invalid("unevensort", "--key {quoted(bad.written)} {reason}"))
}

fn refuse_line(bad: BadLine, file_count: Size) -> u8 {
  place = system.unquoted_line(bad.place.text_among(file_count))
  io.report(2, "unevensort: {place}: {quoted(bad.text)} isn't a number")
}

fn refuse_header(bad: OtherHeader, file_count: Size) -> u8 {
  place = system.unquoted_line(bad.place.text_among(file_count))
  expected = system.unquoted_line(bad.expected.text_among(file_count))
  io.report(2, "unevensort: {place}: doesn't match the header at {expected}")
}

type NotUtf8 { name: Text }

fn read_file(path: Path?, name: Str) -> File {
  text = io.reader_or_stdin(path).read_all().into_text() else fail NotUtf8 { name }
  File { name, text }
}

fn read_input(given: [cli.File]) -> List<File> {
  if given.is_empty() { return [read_file(none, "the input")] }

  // A name is escaped, so that it can't break a line or send controls to the terminal.
  given.map(file => read_file(file.path(), system.unquoted_line(file.text()).unquoted()))
}

fn main() -> u8 {
  // The nodes are given the records alone, so the header takes none of their room.
  claim before cluster.sort(source, _) {
    last tables.parse returned parsed and source.contents() == parsed.records
  }

  // The pieces that get printed are the table's records, in the order that its keys give.
  claim before report.write(outcome, layout, _, _) {
    last tables.parse returned parsed
      and layout == parsed.layout
      and is_sorting_of(
        outcome.pieces.flat_map(piece => piece.records),
        parsed.records,
        layout.sort_keys,
      )
  }

  chosen = cli.read<Options>("unevensort") catch e { return cli.report(e) }
  wanted = chosen.choices() catch bad { return refuse_key(bad) }
  files = read_input(chosen.files) catch e {
    return match e {
      io.Error(reason) => io.report(2, "unevensort: {reason}")
      NotUtf8(bad) => io.report(2, "unevensort: {system.unquoted_line(bad.name)} isn't UTF-8")
    }
  }

  parsed = tables.parse(files, chosen.header, wanted) catch e {
    return match e {
      OtherHeader(bad) => refuse_header(bad, files.size)
      BadKey(bad) => refuse_key(bad)
      BadLine(bad) => refuse_line(bad, files.size)
    }
  }

  proof records.sorting_follows_the_keys(parsed.records, parsed.layout.sort_keys)
  Table { layout, records: rows } = take parsed
  run_size = chosen.run_size(rows.size)
  source = Input(rows, run_size)
  outcome = cluster.sort(source, chosen.setup()) catch failure {
    return io.report(1, "unevensort: {explain(failure, source)}")
  }

  io.with_stdout(add => report.write(outcome, layout, chosen.show, add)) catch e {
    return io.report(3, "unevensort: the output is incomplete: {e}")
  }

  0
}
