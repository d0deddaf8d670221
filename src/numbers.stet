// Decimal numbers of any length. They're compared by their digits, so nothing is ever rounded.

// `whole` has no leading zeros and `fraction` no trailing ones, so zero has no digits at all.
pub type Number { has_minus: Bool, whole: [u8], fraction: [u8] }

fn are_digits(text: [u8]) -> Bool { not text.is_empty() and text.all(byte => byte.is_digit()) }

// Reads an optional sign, some digits, and optionally a point and more digits.
pub fn parse(text: [u8]) -> Number? {
  unsigned = if text.first() is some('+' | '-') { text[1..] } else { text }
  (whole, after_point) = unsigned.cut('.')
  fraction: [u8] = after_point else []
  if not are_digits(whole) or (after_point is not none and not are_digits(fraction)) { return none }
  Number {
    has_minus: text[0] == '-',
    whole: whole.trim_start_chars("0"),
    fraction: fraction.trim_end_chars("0"),
  }
}

// Returns -1, 0 or 1.
pub fn Number.sign(self) -> Int {
  if @whole.is_empty() and @fraction.is_empty() { 0 } else if @has_minus { -1 } else { 1 }
}

// Returns a text that sorts as the number's distance from zero does. It has a colon for each digit
// before the point, and then the digits, as in "::125" for 12.5. A colon sorts after any digit, so
// a longer whole part comes later.
pub fn Number.magnitude(self) -> List<u8> {
  concat([List.filled(@whole.size, u8(':')), @whole, @fraction])
}
