// The keys that lines are sorted by. The nodes know nothing of them: a line's keys are written as
// one code, and comparing two codes byte by byte gives the order that the keys do.
import ./codes

// Here the columns are counted from 0.
pub data SortKey { column: Size, is_descending: Bool = false }

pub const first_column: List<SortKey> = [SortKey { column: 0 }]

// Returns this key as `line` has it. A column that the line doesn't reach is empty.
pub fn SortKey.text_in(self, line: [u8]) -> [u8] { line.split('\t').get(@column) else [] }

pub fn encode(sort_keys: [SortKey], line: [u8]) -> List<u8> {
  var code = List<u8>()
  for index, key in sort_keys {
    text = key.text_in(line)
    if key.is_descending or index < sort_keys.size - 1 {
      codes.add(edit code, text, key.is_descending)
    } else {
      // Nothing follows, so the text can be its own code. By default that's the start of the line.
      code.extend(text)
    }
  }

  code
}
