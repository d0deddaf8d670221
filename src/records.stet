// Records, and the order that they're sorted in.
import ./keys { SortKey }
import ./ordering { accepts, comes_first }

// Where a record belongs in the output. The position in the input settles ties, so no two records
// have the same rank. That keeps equal keys in their original order, and lets a dividing point fall
// in the middle of a flood of them. `code` stands for all of the record's keys (keys.stet).
pub data Rank { code: List<u8>, position: Size }

Rank is Ordered

// This is `<`, except that it reads the two codes just once, and they can be long.
pub fn Rank.is_below(self, other: Rank) -> Bool {
  claim result == (self < other)

  if @position < other.position { not other.code.less(@code) } else { @code.less(other.code) }
}

// One line of the input. If the line starts with its code, as an unmarked one does by default,
// `rest` is just what follows, so that a long key isn't kept twice. Otherwise it's the whole line.
pub data Record { rank: Rank, starts_with_code: Bool, rest: List<u8> }

Record is Ordered

fn Record.new(take rank: Rank, line: [u8]) -> Record {
  claim result.rank == rank and result.spelling() == line

  starts_with_code = line.starts_with(rank.code)
  rest = if starts_with_code { line[rank.code.size..] } else { line }
  Record { rank, starts_with_code, rest }
}

pub spec fn Record.spelling(self) -> [u8] {
  if @starts_with_code { @rank.code + @rest } else { @rest }
}

pub fn Record.line(self) -> List<u8> {
  claim result == @spelling()

  if @starts_with_code { @rank.code + @rest } else { @rest }
}

// The first record that has something else where a key wants a number.
pub data BadNumber { position: Size, text: Text }

// The last line needn't end in a line feed.
pub spec fn lines_of(text: [u8]) -> [List<u8>] {
  if text.size == 0 { return [] }
  (if text.last() == '\n' { text[..text.size - 1] } else { text }).parts('\n')
}

// True if each record knows its own position, as those from `parse` do.
pub spec fn is_numbered(list: [Record]) -> Bool {
  every position, record in list { record.rank.position == position }
}

pub spec fn are_ranked_by(list: [Record], sort_keys: [SortKey]) -> Bool {
  every record in list {
    accepts(sort_keys, record.spelling())
      and record.rank.code == keys.code_of(sort_keys, record.spelling())
  }
}

// Reads a record from each line, and returns them after any that were read earlier.
pub fn parse(
  text: Str,
  sort_keys: [SortKey] = keys.first_column,
  take earlier: List<Record> = [],
) -> List<Record> {
  spec start = (old earlier).size
  claim if succeeds { result.size >= start and result[..start] == old earlier }
  claim if succeeds {
    every position in start..result.size { result[position].rank.position == position }
  }

  claim if succeeds {
    result[start..].map(record => record.spelling()) == lines_of(text)
  }

  claim if succeeds { are_ranked_by(result[start..], sort_keys) }

  // Only a bad number is refused, and it's the first.
  claim succeeds == every line in lines_of(text) { accepts(sort_keys, line) }
  claim if fails BadNumber { position, .. } {
    lines_of(text).find_where(line => not accepts(sort_keys, line)) == position - start
  }

  var records = earlier
  if text.is_empty() { return records }
  for line in text.trim_suffix("\n").split('\n') {
    invariant records[start..].map(record => record.spelling()) + _rest.remaining()
      == lines_of(text)

    position = records.size
    code = keys.encode(sort_keys, line) catch bad { fail BadNumber { position, text: bad.text } }
    records.push(Record(Rank { code, position }, line))
  }

  records
}

// True if `output` has each of the records once, in the order that the keys give to their lines,
// and with ties in their original order.
pub spec fn is_sorting_of(output: [Record], input: [Record], sort_keys: [SortKey]) -> Bool {
  is_permutation(output, input) and every later, b in output {
    every a in output[..later] {
      comes_first(sort_keys, a.spelling(), b.spelling())
        or (not comes_first(sort_keys, b.spelling(), a.spelling())
          and a.rank.position < b.rank.position)
    }
  }
}

pub proof fn sorting_follows_the_keys(input: [Record], sort_keys: [SortKey]) {
  require are_ranked_by(input, sort_keys), is_numbered(input)
  claim is_sorting_of(input.sorted(), input, sort_keys)

  prove every a in input {
    every b in input {
      (a.rank.code < b.rank.code) == comes_first(sort_keys, a.spelling(), b.spelling())
    }
  } by {
    keys.codes_sort_as_keys_do(sort_keys, a.spelling(), b.spelling())
  }

  prove every later, b in input.sorted() {
    every earlier in 0..later { input.sorted()[earlier].rank < b.rank }
  }
}
