// Why the sign and the magnitude that `numbers.parse` gives put numbers in order of their values.
import ./decimals { distance, has_only_digits, padded }

spec fn whole_of(text: [u8]) -> [u8] { decimals.whole(text).trim_start_chars("0") }
spec fn fraction_of(text: [u8]) -> [u8] { decimals.fraction(text).trim_end_chars("0") }

spec fn joined(whole: [u8], fraction: [u8]) -> [u8] {
  repeated_byte(':', whole.size) + whole + fraction
}

pub spec fn magnitude_of(text: [u8]) -> [u8] { joined(whole_of(text), fraction_of(text)) }

pub spec fn sign_of(text: [u8]) -> Int {
  if magnitude_of(text).size == 0 { 0 } else if text.first() == '-' { -1 } else { 1 }
}

// The sign and the magnitude order two numbers by their exact values.
pub proof fn order_is_exact(a: [u8], b: [u8]) {
  require decimals.is_number(a), decimals.is_number(b)
  claim decimals.is_less(a, b)
    == if sign_of(a) != sign_of(b) {
      sign_of(a) < sign_of(b)
    } else if sign_of(a) < 0 {
      magnitude_of(b).less(magnitude_of(a))
    } else {
      magnitude_of(a).less(magnitude_of(b))
    }

  spec places = max(decimals.fraction(a).size, decimals.fraction(b).size)
  magnitudes_sort_by_distance(a, b, places)
  magnitudes_sort_by_distance(b, a, places)

  // Only zero has an empty magnitude, so the signs are right.
  zeros_change_nothing(a, places)
  zeros_change_nothing(b, places)  // The same goes for the other number.
}

proof fn magnitudes_sort_by_distance(a: [u8], b: [u8], places: Int) {
  require decimals.is_number(a), decimals.is_number(b)
  require decimals.fraction(a).size <= places, decimals.fraction(b).size <= places
  claim if magnitude_of(a).less(magnitude_of(b)) { distance(a, places) < distance(b, places) }
  claim if magnitude_of(a) == magnitude_of(b) { distance(a, places) == distance(b, places) }

  zeros_change_nothing(a, places)
  zeros_change_nothing(b, places)
  parts_sort_by_value(whole_of(a), fraction_of(a), whole_of(b), fraction_of(b), places)
}

spec fn are_trimmed(whole: [u8], fraction: [u8]) -> Bool {
  has_only_digits(whole)
    and has_only_digits(fraction)
    and whole.first() != '0'
    and fraction.last() != '0'
}

spec fn worth(whole: [u8], fraction: [u8], places: Int) -> Int {
  value_of_digits(whole, 10) * Int(10).power(places) + padded(fraction, places)
}

proof fn zeros_change_nothing(text: [u8], places: Int) {
  require decimals.is_number(text), decimals.fraction(text).size <= places
  claim are_trimmed(whole_of(text), fraction_of(text)) and fraction_of(text).size <= places
  claim distance(text, places) == worth(whole_of(text), fraction_of(text), places)
  claim distance(text, places) >= 0
  claim (magnitude_of(text).size == 0) == (distance(text, places) == 0)

  leading_zeros(decimals.whole(text), decimals.whole(text).size - whole_of(text).size)
  trailing_zeros(decimals.fraction(text), fraction_of(text).size, places)
  parts_sort_by_value([], [], whole_of(text), fraction_of(text), places)
}

proof fn leading_zeros(digits: [u8], count: Int) {
  require 0 <= count <= digits.size, every i in 0..count { digits[i] == '0' }
  claim value_of_digits(digits[count..], 10) == value_of_digits(digits, 10)

  if digits.size > 0 {
    leading_zeros(digits[..digits.size - 1], min(count, digits.size - 1))
  }
}

proof fn trailing_zeros(digits: [u8], kept: Int, places: Int) {
  require 0 <= kept <= digits.size <= places, every i in kept..digits.size { digits[i] == '0' }
  claim padded(digits[..kept], places) == padded(digits, places)

  if digits.size > kept { trailing_zeros(digits[..digits.size - 1], kept, places) }
}

proof fn parts_sort_by_value(
  a_whole: [u8],
  a_fraction: [u8],
  b_whole: [u8],
  b_fraction: [u8],
  places: Int,
) {
  spec a = joined(a_whole, a_fraction)
  spec b = joined(b_whole, b_fraction)

  require are_trimmed(a_whole, a_fraction), are_trimmed(b_whole, b_fraction)
  require a_fraction.size <= places, b_fraction.size <= places

  claim if a.less(b) {
    worth(a_whole, a_fraction, places) < worth(b_whole, b_fraction, places)
  }

  claim if a == b { a_whole == b_whole and a_fraction == b_fraction }

  joined_order(a_whole, a_fraction, b_whole, b_fraction)
  wholes_sort_by_value(a_whole, b_whole)
  digits_sort_by_value(a_fraction, b_fraction, places)
  padded_bounds(a_fraction, places)
}

// The colons compare the whole parts' lengths, and equal lengths line up the digits.
proof fn joined_order(a_whole: [u8], a_fraction: [u8], b_whole: [u8], b_fraction: [u8]) {
  spec a = joined(a_whole, a_fraction)
  spec b = joined(b_whole, b_fraction)

  require are_trimmed(a_whole, a_fraction), are_trimmed(b_whole, b_fraction)

  claim if a == b { a_whole == b_whole and a_fraction == b_fraction }
  claim a.less(b)
    == if a_whole.size != b_whole.size {
      a_whole.size < b_whole.size
    } else if a_whole != b_whole {
      a_whole.less(b_whole)
    } else {
      a_fraction.less(b_fraction)
    }

  spec colons = min(a_whole.size, b_whole.size)
  less_past(a, b, colons)
}

proof fn wholes_sort_by_value(a: [u8], b: [u8]) {
  require has_only_digits(a), has_only_digits(b), b.first() != '0'
  claim if a.size < b.size or (a.size == b.size and a.less(b)) {
    value_of_digits(a, 10) < value_of_digits(b, 10)
  }

  if a.size == b.size { digits_sort_by_value(a, b, a.size) }

  // With no leading zero, the longer text is worth at least a power of ten that the other is below.
  if a.size < b.size { power_grows_with_exponent(10, a.size, b.size - 1) }
}

// A prefix is worth less than the longer text, as long as that adds more than zeros.
proof fn digits_sort_by_value(a: [u8], b: [u8], places: Int) {
  require has_only_digits(a), has_only_digits(b), a.size <= places, b.size <= places
  require a.size == b.size or b.last() != '0'
  claim if a.less(b) { padded(a, places) < padded(b, places) }

  if b.size > 0 {
    first_digit(b, places)
    padded_bounds(b[1..], places - 1)
    if a.size > 0 {
      // A smaller first digit outweighs all the rest, and an equal one leaves the rest to decide.
      first_digit(a, places)
      padded_bounds(a[1..], places - 1)
      digits_sort_by_value(a[1..], b[1..], places - 1)
    }
  }
}

proof fn first_digit(digits: [u8], places: Int) {
  require has_only_digits(digits), 0 < digits.size <= places
  claim padded(digits, places)
    == (Int(digits[0]) - '0') * Int(10).power(places - 1) + padded(digits[1..], places - 1)

  if digits.size > 1 { first_digit(digits[..digits.size - 1], places) }
}

proof fn padded_bounds(digits: [u8], places: Int) {
  require has_only_digits(digits), digits.size <= places
  claim 0 <= padded(digits, places) < Int(10).power(places)

  if digits.size > 0 {
    first_digit(digits, places)
    padded_bounds(digits[1..], places - 1)
  }
}
