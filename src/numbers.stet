// Compares JSON numbers by their exact values.
import json { Number }

pub fn are_equal(a: Number, b: Number) -> Bool {
  claim never panics
  claim terminates

  if a.compare(b) is some(order) { return order == 0 }

  // `compare` has no answer if an exponent has over 15 digits, so both numbers are divided by b's
  // power of ten. `json.normalize` would do too, but it isn't proved never to panic.
  (a_digits, a_exponent) = split(a)
  (b_digits, b_exponent) = split(b)
  Number.of("{a_digits}e{difference(a_exponent, b_exponent)}") is some(a_scaled)
    and Number.of(b_digits) is some(b_scaled)
    and a_scaled.compare(b_scaled) == 0
}

// Whether a number equals an integer, however it's spelled.
pub fn is_whole(number: Number) -> Bool {
  claim never panics
  claim terminates

  (digits, exponent) = split(number)
  last = digits.bytes.find_last_where(byte => byte is '1'..='9') else return true
  point = digits.find_or_end('.')

  // The exponent has to bring the last digit that isn't 0 to the left of the point.
  difference(exponent, "") >= if last > point { last - point } else { last + 1 - point }
}

// Returns what's before a number's `e`, and what's after it.
fn split(number: Number) -> (Str, Str) {
  (digits, exponent) = number.source.cut(if number.source.has('E') { 'E' } else { 'e' })
  (digits, exponent else "")
}

// No number has enough digits to make up for this, so it's as good as any larger difference.
const far_apart = 999_999_999_999_999

// Subtracts one exponent from another, from their first digits to their last.
fn difference(a: Str, b: Str) -> Int {
  var total = 0
  for place in reverse 0..max(a.size, b.size) {
    total = (total * 10 + digit_at(a, place) - digit_at(b, place)).clamp(-far_apart, far_apart)
  }

  total
}

// Returns the digit that's `place` from the right, with the exponent's sign, or 0 if there's none.
fn digit_at(exponent: Str, place: Size) -> Int {
  claim -9 <= result <= 9

  digit = exponent.get(exponent.size - 1 - place)?.to_digit(10) else return 0
  if exponent.starts_with("-") { -Int(digit) } else { Int(digit) }
}
