// What a number's text means, for claims to read. It's all arithmetic on unlimited integers.

pub spec fn has_only_digits(text: [u8]) -> Bool {
  every byte in text { '0' <= byte <= '9' }
}

spec fn unsigned(text: [u8]) -> [u8] {
  if text.size > 0 and (text[0] == '+' or text[0] == '-') { text[1..] } else { text }
}

pub spec fn whole(text: [u8]) -> [u8] { unsigned(text).cut('.').0 }
pub spec fn fraction(text: [u8]) -> [u8] { unsigned(text).cut('.').1 else [] }

pub spec fn is_number(text: [u8]) -> Bool {
  whole(text).size > 0
    and has_only_digits(whole(text))
    and has_only_digits(fraction(text))
    and (fraction(text).size > 0 or not unsigned(text).has('.'))
}

// The value of `digits` with zeros added on the right, to make `places` digits in all.
pub spec fn padded(digits: [u8], places: Int) -> Int {
  value_of_digits(digits, 10) * Int(10).power(places - digits.size)
}

// The number's distance from zero, with its point moved `places` to the right.
pub spec fn distance(text: [u8], places: Int) -> Int {
  value_of_digits(whole(text), 10) * Int(10).power(places) + padded(fraction(text), places)
}

spec fn scaled(text: [u8], places: Int) -> Int {
  if text.first() == '-' { -distance(text, places) } else { distance(text, places) }
}

// Moves both points to the right until both numbers are integers, and compares those.
pub spec fn is_less(a: [u8], b: [u8]) -> Bool {
  places = max(fraction(a).size, fraction(b).size)
  scaled(a, places) < scaled(b, places)
}
