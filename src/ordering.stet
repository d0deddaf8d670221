// The order that keys give to lines, in the terms that a user has, for claims to read.
import ./decimals
import ./keys { SortKey }

// A line without one byte order mark that begins it, or one carriage return that ends it.
pub spec fn bare(line: [u8]) -> [u8] {
  unmarked = if line.starts_with("\u{feff}") { line[3..] } else { line }
  if unmarked.last() == '\r' { unmarked[..unmarked.size - 1] } else { unmarked }
}

// The text of a key's column, which is empty if the line doesn't reach it.
pub spec fn cell(key: SortKey, line: [u8]) -> [u8] {
  columns = bare(line).parts('\t')
  if key.column < columns.size { columns[key.column] } else { [] }
}

pub spec fn is_valid(key: SortKey, text: [u8]) -> Bool {
  not key.is_number or text.size == 0 or decimals.is_number(text)
}

pub spec fn accepts(sort_keys: [SortKey], line: [u8]) -> Bool {
  every key in sort_keys { is_valid(key, cell(key, line)) }
}

// True if this key alone puts the text `a` ahead of `b`. A missing number is never ahead.
pub spec fn puts_first(key: SortKey, a: [u8], b: [u8]) -> Bool {
  if not key.is_number {
    return if key.is_descending { b.less(a) } else { a.less(b) }
  }

  if a.size == 0 or b.size == 0 { return a.size > 0 }
  if key.is_descending { decimals.is_less(b, a) } else { decimals.is_less(a, b) }
}

// True if the keys put the line `a` ahead of `b`. The first decides, and the others settle its
// ties.
pub spec fn comes_first(sort_keys: [SortKey], a: [u8], b: [u8]) -> Bool {
  key = sort_keys.first() else return false
  if puts_first(key, cell(key, a), cell(key, b)) { return true }
  if puts_first(key, cell(key, b), cell(key, a)) { return false }
  comes_first(sort_keys[1..], a, b)
}

// Giving a line a byte order mark, a Windows line end or both changes none of its keys, and so
// nothing about the order.
pub proof fn marks_and_line_ends_change_no_key(key: SortKey, line: [u8]) {
  spec mark = "\u{feff}".bytes
  claim if line.last() != '\r' { cell(key, line + ['\r']) == cell(key, line) }
  claim if not line.starts_with(mark) { cell(key, mark + line) == cell(key, line) }
  claim if line.last() != '\r' and not line.starts_with(mark) {
    cell(key, mark + line + ['\r']) == cell(key, line)
  }
}
