// Decimal numbers of any length. They're compared by their digits, so nothing is ever rounded.
import ./decimals
import ./magnitudes { magnitude_of, sign_of }

// `sign` is -1, 0 or 1, and `magnitude` is a text that sorts as the distance from zero does. It has
// a colon for each digit before the point, and then the digits, as in "::125" for 012.50. A colon
// sorts after any digit, so a longer whole part comes later. Zero has no digits at all.
pub data Number { sign: Int, magnitude: List<u8> }

fn are_digits(text: [u8]) -> Bool { not text.is_empty() and text.all(byte => byte.is_digit()) }

// Reads an optional sign, some digits, and optionally a point and more digits.
pub fn parse(text: [u8]) -> Number? {
  claim (result is not none) == decimals.is_number(text)
  claim if result is some(number) {
    number.sign == sign_of(text) and number.magnitude == magnitude_of(text)
  }

  unsigned = if text.first() is some('+' | '-') { text[1..] } else { text }
  (before, after) = unsigned.cut('.')
  if not are_digits(before) or (after is some(digits) and not are_digits(digits)) { return none }

  whole = before.trim_start_chars("0")
  fraction = (after else []).trim_end_chars("0")
  magnitude = concat([List.filled(whole.size, u8(':')), whole, fraction])
  Number { sign: if magnitude.is_empty() { 0 } else if text[0] == '-' { -1 } else { 1 }, magnitude }
}
