// The keys that lines are sorted by. The nodes know nothing of them: a line's keys are written as
// one code, and comparing two codes byte by byte gives the order that the keys do.
import ./codes
import ./magnitudes { magnitude_of, sign_of }
import ./numbers { Number }
import ./ordering { accepts, bare, cell, comes_first, is_valid, puts_first }

// Here the columns are counted from 0.
pub data SortKey { column: Size, is_number: Bool = false, is_descending: Bool = false }

pub data NotANumber { text: Text }

pub const first_column: List<SortKey> = [SortKey { column: 0 }]

// Returns a line's columns and the tabs between them. A byte order mark that begins the line is no
// part of any key or name, and nor is a carriage return that ends it.
pub fn bare_line(line: [u8]) -> [u8] {
  claim result == bare(line)

  unmarked = line.strip_prefix("\u{feff}") else line
  unmarked.strip_suffix("\r") else unmarked
}

// Returns this key as `line` has it. A column that the line doesn't reach is empty.
pub fn SortKey.text_in(self, line: [u8]) -> [u8] {
  claim result == cell(self, line)

  bare_line(line).split('\t').get(@column) else []
}

// A number's code starts with one of these. Descending numbers are written as their negatives.
const below_zero: u8 = 0
const from_zero: u8 = 1
const missing: u8 = 2

fn add_number(edit code: List<u8>, number: Number, is_descending: Bool) {
  is_below_zero = if is_descending { number.sign > 0 } else { number.sign < 0 }
  code.push(if is_below_zero { below_zero } else { from_zero })
  codes.add(edit code, number.magnitude, is_below_zero)
}

fn SortKey.add_code(self, edit code: List<u8>, text: [u8], is_last: Bool) {
  claim succeeds == is_valid(self, text)
  claim if succeeds { code == old code + @code_of(text, is_last) }

  if @is_number {
    if text.is_empty() { return code.push(missing) }
    number = numbers.parse(text) else fail NotANumber { text: text.utf8_lossy() }
    add_number(edit code, number, @is_descending)
  } else if @is_descending or not is_last {
    codes.add(edit code, text, @is_descending)
  } else {
    // Nothing follows, so the text can be its own code. By default that's the start of the line.
    code.extend(text)
  }
}

pub fn encode(sort_keys: [SortKey], line: [u8]) -> List<u8> {
  claim succeeds == accepts(sort_keys, line)
  claim if succeeds { result == code_of(sort_keys, line) }

  var code = List<u8>()
  for index, key in sort_keys {
    invariant accepts(sort_keys[..index], line)
    invariant code + code_of(sort_keys[index..], line) == code_of(sort_keys, line)

    key.add_code(edit code, key.text_in(line), index == sort_keys.size - 1)
  }

  code
}

spec fn SortKey.is_below_zero(self, text: [u8]) -> Bool {
  if @is_descending { sign_of(text) > 0 } else { sign_of(text) < 0 }
}

spec fn SortKey.code_of(self, text: [u8], is_last: Bool) -> [u8] {
  if not @is_number {
    return if is_last and not @is_descending { text } else { codes.code_of(text, @is_descending) }
  }

  if text.size == 0 { return [missing] }
  [if @is_below_zero(text) { below_zero } else { from_zero }]
    + codes.code_of(magnitude_of(text), @is_below_zero(text))
}

pub spec fn code_of(sort_keys: [SortKey], line: [u8]) -> [u8] {
  key = sort_keys.first() else return []
  key.code_of(cell(key, line), sort_keys.size == 1) + code_of(sort_keys[1..], line)
}

// Comparing two lines' codes is comparing the lines by their keys.
pub proof fn codes_sort_as_keys_do(sort_keys: [SortKey], a: [u8], b: [u8]) {
  require accepts(sort_keys, a), accepts(sort_keys, b)
  claim code_of(sort_keys, a).less(code_of(sort_keys, b)) == comes_first(sort_keys, a, b)

  if sort_keys.first() is some(key) {
    spec others = sort_keys[1..]
    codes_sort_as_keys_do(others, a, b)
    key_decides(
      key,
      cell(key, a),
      cell(key, b),
      sort_keys.size == 1,
      code_of(others, a),
      code_of(others, b),
    )
  }
}

proof fn key_decides(key: SortKey, a: [u8], b: [u8], is_last: Bool, after_a: [u8], after_b: [u8]) {
  spec ours = key.code_of(a, is_last) + after_a
  spec theirs = key.code_of(b, is_last) + after_b

  require is_valid(key, a), is_valid(key, b), not a.has('\t'), not b.has('\t')
  require not is_last or (after_a.size == 0 and after_b.size == 0)

  claim ours.less(theirs)
    == (puts_first(key, a, b) or (not puts_first(key, b, a) and after_a.less(after_b)))

  if not key.is_number {
    codes.text_decides(a, b, key.is_descending, after_a, after_b)
  } else if a.size > 0 and b.size > 0 {
    magnitudes.order_is_exact(a, b)
    magnitudes.order_is_exact(b, a)
    prove ours[1..] == codes.code_of(magnitude_of(a), key.is_below_zero(a)) + after_a
    prove theirs[1..] == codes.code_of(magnitude_of(b), key.is_below_zero(b)) + after_b
    codes.text_decides(magnitude_of(a), magnitude_of(b), key.is_below_zero(a), after_a, after_b)
  }
}
