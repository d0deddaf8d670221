// The keys as they're written after `--key`, and the columns that they stand for.
import system
import ./keys { SortKey }

type Column = at(Size) | named(List<u8>)  // Here the columns are counted from 0.

pub type Choice { written: Text, column: Column, is_number: Bool, is_descending: Bool }

pub table Mistake | reason: Str {
  no_column       | "has no column"
  position_zero   | "is column 0, but columns are counted from 1"
  no_header       | "names a column, but there's no header"
  beyond_header   | "is beyond the header's last column"
  unknown_name    | "names a column that the header doesn't have"
  repeated_name   | "names a column that the header has more than once"
}

pub data BadKey { written: Text, mistake: Mistake }

// Reads COLUMN[:number][:desc], and refuses what's wrong whatever the input turns out to be.
pub fn parse(written: Str, expects_header: Bool) -> Choice {
  undirected = written.trim_suffix(":desc")
  text = undirected.trim_suffix(":number")
  if text.is_empty() { fail BadKey { written, mistake: :no_column } }

  // No line reaches a position that's too large for a Size, so the largest will do for it.
  column: Column = match text.parse_size_clamped() {
    some(0) => fail BadKey { written, mistake: :position_zero }
    some(position) => :at(position - 1)
    none if expects_header => :named(system.raw_name_bytes(text))
    none => fail BadKey { written, mistake: :no_header }
  }

  Choice {
    written,
    column,
    is_number: undirected.ends_with(":number"),
    is_descending: written.ends_with(":desc"),
  }
}

fn names_in(header: Str) -> List<[u8]> { keys.bare_line(header).split('\t').list() }

fn Column.find(self, header: Str?) -> Size {
  match self {
    :at(column) => {
      if header is some(line) and column >= names_in(line).size { fail Mistake.beyond_header }
      column
    }
    :named(wanted) => {
      names = names_in(header else fail Mistake.no_header)
      if names.count(name => name == wanted) > 1 { fail Mistake.repeated_name }
      names.find_where(name => name == wanted) else fail Mistake.unknown_name
    }
  }
}

pub fn Choice.sort_key(self, header: Str?) -> SortKey {
  column = @column.find(header) catch mistake { fail BadKey { written: @written, mistake } }
  SortKey { column, is_number: @is_number, is_descending: @is_descending }
}
