// The keys as they're written after `--key`.
import ./keys { SortKey }

pub table Mistake | reason: Str {
  no_column       | "has no column"
  position_zero   | "is column 0, but columns are counted from 1"
  no_header       | "names a column, but there's no header"
}

pub data BadKey { written: Text, mistake: Mistake }

// Reads COLUMN[:number][:desc].
pub fn parse(written: Str) -> SortKey {
  undirected = written.trim_suffix(":desc")
  column = undirected.trim_suffix(":number")
  if column.is_empty() { fail BadKey { written, mistake: :no_column } }

  // No line reaches a position that's too large for a Size, so the largest will do for it.
  position = column.parse_size_clamped() else fail BadKey { written, mistake: :no_header }
  if position == 0 { fail BadKey { written, mistake: :position_zero } }
  SortKey {
    column: position - 1,
    is_number: undirected.ends_with(":number"),
    is_descending: written.ends_with(":desc"),
  }
}
