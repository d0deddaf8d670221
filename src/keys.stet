// The keys that lines are sorted by. The nodes know nothing of them: a line's keys are written as
// one code, and comparing two codes byte by byte gives the order that the keys do.
import ./codes
import ./numbers { Number }

// Here the columns are counted from 0.
pub data SortKey { column: Size, is_number: Bool = false, is_descending: Bool = false }

pub data NotANumber { text: Text }

pub const first_column: List<SortKey> = [SortKey { column: 0 }]

// Returns this key as `line` has it. A column that the line doesn't reach is empty, and a carriage
// return that ends the line is no part of a number.
pub fn SortKey.text_in(self, line: [u8]) -> [u8] {
  columns = if @is_number { line.strip_suffix("\r") else line } else { line }
  columns.split('\t').get(@column) else []
}

// A number's code starts with one of these. Descending numbers are written as their negatives.
const below_zero: u8 = 0
const from_zero: u8 = 1
const missing: u8 = 2

fn add_number(edit code: List<u8>, number: Number, is_descending: Bool) {
  is_below_zero = if is_descending { number.sign > 0 } else { number.sign < 0 }
  code.push(if is_below_zero { below_zero } else { from_zero })
  codes.add(edit code, number.magnitude, is_below_zero)
}

fn SortKey.add_code(self, edit code: List<u8>, text: [u8], is_last: Bool) {
  if @is_number {
    if text.is_empty() { return code.push(missing) }
    number = numbers.parse(text) else fail NotANumber { text: text.utf8_lossy() }
    add_number(edit code, number, @is_descending)
  } else if @is_descending or not is_last {
    codes.add(edit code, text, @is_descending)
  } else {
    // Nothing follows, so the text can be its own code. By default that's the start of the line.
    code.extend(text)
  }
}

pub fn encode(sort_keys: [SortKey], line: [u8]) -> List<u8> {
  var code = List<u8>()
  for index, key in sort_keys {
    key.add_code(edit code, key.text_in(line), index == sort_keys.size - 1)
  }

  code
}
