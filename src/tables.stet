// The input as a table: its header, if it has one, and its records.
import ./choices { Choice }
import ./input { is_numbered }
import ./keys { SortKey }
import ./records { Record, are_ranked_by, lines_of }

// A file, or standard input. It has a name only if it's one of several.
pub data File { name: Text? = none, text: Text }

// A line of the input. Files are counted from 0, and the lines of each from 1.
pub data Place { file: Size, name: Text?, line_number: Size }

pub fn Place.text(self) -> Text {
  if @name is some(name) { "{name} line {@line_number}" } else { "line {@line_number}" }
}

// `start` is the position of a file's first record, or where that would be if it has none.
pub data Origin { name: Text? = none, start: Size = 0, header_lines: Size = 0 }

// What the report has to know about a table, besides its records.
pub data Layout {
  header: Text? = none,
  sort_keys: List<SortKey> = keys.first_column,
  origins: List<Origin> = [Origin {}],  // There's one for each file.
}

pub data Table { layout: Layout, records: List<Record> }

// The first line that has something else where a key wants a number.
pub data BadLine { place: Place, text: Text }

// Positions count only the records, from 0 and through all of the files.
pub fn Layout.place_of(self, position: Size) -> Place {
  file = @origins.partition_point(origin => origin.start <= position) - 1
  origin = @origins[file]
  Place { file, name: origin.name, line_number: origin.header_lines + position - origin.start + 1 }
}

// The header is the first line of the first file that has any. An empty input has no header.
fn find_header(files: [File]) -> Str? {
  spec lines = files.flat_map(file => lines_of(file.text))
  claim if result is some(header) { lines.first() == header.bytes } else { lines.size == 0 }

  file = try files.first_where(file => not file.text.is_empty())
  file.text.cut('\n').0
}

// Returns how many lines the header takes in this file, and the lines that are left. Every file
// may begin with it, since each is an export of its own.
fn File.split_header(self, header: Str?) -> (Size, Str) {
  claim result.0 == @header_lines(header) and lines_of(result.1) == @rows(header)

  line = header else return (0, @text)
  (first, body) = @text.cut('\n')
  if @text.is_empty() or choices.bare_header(first) != choices.bare_header(line) {
    return (0, @text)
  }

  (1, body else "")
}

// A byte order mark and a carriage return are no part of a header's names.
spec fn names_of(line: [u8]) -> [u8] {
  unmarked = if line.starts_with("\u{feff}") { line[3..] } else { line }
  if unmarked.last() == '\r' { unmarked[..unmarked.size - 1] } else { unmarked }
}

spec fn File.header_lines(self, header: Str?) -> Int {
  line = header else return 0
  first = lines_of(@text).first() else return 0
  if names_of(first) == names_of(line) { 1 } else { 0 }
}

spec fn File.rows(self, header: Str?) -> [List<u8>] { lines_of(@text)[@header_lines(header)..] }

// The lines that are records, in the order of their files.
spec fn rows_of(files: [File], header: Str?) -> [List<u8>] {
  files.flat_map(file => file.rows(header))
}

// Reads the files as one table. With no keys chosen, it's sorted by its first column.
pub fn parse(files: [File], expects_header: Bool, chosen: [Choice]) -> Table {
  // The header is the first line. The records are all of the other lines, apart from a copy of the
  // header that begins a file.
  spec lines = files.flat_map(file => lines_of(file.text))
  claim if succeeds {
    if result.layout.header is some(line) {
      expects_header and lines.first() == line.bytes
    } else {
      not expects_header or lines.size == 0
    }
  }

  claim if succeeds {
    result.records.map(record => record.spelling()) == rows_of(files, result.layout.header)
  }

  claim if succeeds {
    is_numbered(result.records) and are_ranked_by(result.records, result.layout.sort_keys)
  }

  header = if expects_header { find_header(files) } else { none }
  sort_keys = if chosen.is_empty() {
    keys.first_column
  } else {
    chosen.map(choice => choice.sort_key(header))
  }

  var layout = Layout { header, sort_keys, origins: [] }, parsed = List<Record>()
  for file in files {
    (header_lines, body) = file.split_header(header)
    layout.origins.push(Origin { name: file.name, start: parsed.size, header_lines })
    parsed = records.parse(body, layout.sort_keys, parsed) catch bad {
      fail BadLine { place: layout.place_of(bad.position), text: bad.text }
    }
  }

  Table { layout, records: parsed }
}
