// Records, and the order that they're sorted in.

// Where a record belongs in the output. The position in the input settles ties, so no two records
// have the same rank. That keeps equal keys in their original order, and lets a dividing point fall
// in the middle of a flood of them.
pub data Rank { key: Text, position: Size }

Rank is Ordered

// One line of the input. `rest` is what follows the key, including the tab.
pub data Record { rank: Rank, rest: Text }

Record is Ordered

pub fn Record.line(self) -> Text { "{@rank.key}{@rest}" }

// Reads a record from each line. Its key is the text before the first tab, or else the whole line.
pub fn parse(text: Str) -> List<Record> {
  claim every position, record in result { record.rank.position == position }

  var records = List<Record>()
  if text.is_empty() { return records }
  for line in text.trim_suffix("\n").split('\n') {
    key_size = line.find_or_end('\t')
    rank = Rank { key: line[..key_size], position: records.size }
    records.push(Record { rank, rest: line[key_size..] })
  }

  records
}

// Sorting by rank is sorting by key, with equal keys in their original order.
pub proof fn order_is_stable(a: Record, b: Record) {
  claim if a.rank.key < b.rank.key { a < b }
  claim if a.rank.key == b.rank.key and a.rank.position < b.rank.position { a < b }
}
