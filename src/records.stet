// Records, and the order that they're sorted in.
import ./keys { SortKey }

// Where a record belongs in the output. The position in the input settles ties, so no two records
// have the same rank. That keeps equal keys in their original order, and lets a dividing point fall
// in the middle of a flood of them. `key` is the code for all of the record's keys.
pub data Rank { key: List<u8>, position: Size }

Rank is Ordered

// One line of the input. If the line starts with its key's code, as it always does by default,
// `rest` is just what follows, so that a long key isn't kept twice. Otherwise it's the whole line.
pub data Record { rank: Rank, starts_with_key: Bool, rest: List<u8> }

Record is Ordered

fn Record.new(take rank: Rank, line: [u8]) -> Record {
  starts_with_key = line.starts_with(rank.key)
  rest = if starts_with_key { line[rank.key.size..] } else { line }
  Record { rank, starts_with_key, rest }
}

pub fn Record.line(self) -> List<u8> {
  if @starts_with_key { @rank.key + @rest } else { @rest }
}

// The first record that has something else where a key wants a number.
pub data BadNumber { position: Size, text: Text }

// Reads a record from each line.
pub fn parse(text: Str, sort_keys: [SortKey] = keys.first_column) -> List<Record> {
  claim if succeeds {
    every position, record in result { record.rank.position == position }
  }

  var records = List<Record>()
  if text.is_empty() { return records }
  for line in text.trim_suffix("\n").split('\n') {
    position = records.size
    key = keys.encode(sort_keys, line) catch bad { fail BadNumber { position, text: bad.text } }
    records.push(Record(Rank { key, position }, line))
  }

  records
}

// Sorting by rank is sorting by key, with equal keys in their original order.
pub proof fn order_is_stable(a: Record, b: Record) {
  claim if a.rank.key < b.rank.key { a < b }
  claim if a.rank.key == b.rank.key and a.rank.position < b.rank.position { a < b }
}
