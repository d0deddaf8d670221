// The command. It's the only module that reads or prints.
import cli
import io
import ./records

// Sorts lines by the text before their first tab.
data Options {
  file: cli.File?,  // the records, one to a line (default: standard input)
}

Options is cli.Cli { file as "FILE" }

fn main() -> u8 {
  options = cli.read<Options>("unevensort") catch e { return cli.report(e) }
  bytes = io.reader_or_stdin(options.file?.path()).read_all() catch e {
    return io.report(2, "unevensort: {e}")
  }

  text = bytes.into_text() else return io.report(2, "unevensort: the input isn't UTF-8")
  sorted = records.parse(text).sorted()
  io.with_stdout(add => for record in sorted { add("{record.line()}\n") }) catch e {
    return io.report(3, "unevensort: the output is incomplete: {e}")
  }

  0
}
