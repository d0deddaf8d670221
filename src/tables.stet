// The input as a table: its header, if it has one, and its records.
import ./choices { Choice }
import ./input { is_numbered }
import ./keys { SortKey }
import ./records { Record, are_ranked_by, lines_of }

// What the report has to know about a table, besides its records.
pub data Layout { header: Text? = none, sort_keys: List<SortKey> = keys.first_column }

pub data Table { layout: Layout, records: List<Record> }

// The first line that has something else where a key wants a number.
pub data BadLine { line_number: Size, text: Text }

// Positions count only the records, from 0. Line numbers match the file.
pub fn Layout.line_number(self, position: Size) -> Size {
  if @header is none { position + 1 } else { position + 2 }
}

// Returns the header, and the lines that are left. An empty input has no header.
fn split_header(text: Str, expects_header: Bool) -> (Str?, Str) {
  claim (result.0 is not none) == (expects_header and text.size > 0)
  claim if result.0 is some(header) {
    lines_of(text) == [header.bytes] + lines_of(result.1)
  } else {
    result.1 == text
  }

  if not expects_header or text.is_empty() { return (none, text) }
  (header, body) = text.cut('\n')
  (header, body else "")
}

// With no keys chosen, it's sorted by its first column.
pub fn parse(text: Str, expects_header: Bool, chosen: [Choice]) -> Table {
  // The header is the first line, and the records are all of the other lines and no more.
  spec header_lines = if expects_header and text.size > 0 { 1 } else { 0 }
  claim if succeeds {
    if result.layout.header is some(line) {
      header_lines == 1 and line.bytes == lines_of(text)[0]
    } else {
      header_lines == 0
    }
  }

  claim if succeeds {
    result.records.map(record => record.spelling()) == lines_of(text)[header_lines..]
  }

  claim if succeeds {
    is_numbered(result.records) and are_ranked_by(result.records, result.layout.sort_keys)
  }

  (header, body) = split_header(text, expects_header)
  sort_keys = if chosen.is_empty() {
    keys.first_column
  } else {
    chosen.map(choice => choice.sort_key(header))
  }

  layout = Layout { header, sort_keys }
  parsed = records.parse(body, layout.sort_keys) catch bad {
    fail BadLine { line_number: layout.line_number(bad.position), text: bad.text }
  }

  Table { layout, records: parsed }
}
