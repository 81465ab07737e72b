// What a decimal is worth, and what a sum of decimals is, for proofs. Their arithmetic has no
// limit.

// The sum of these decimals, as it's spelled.
pub spec fn total(decimals: [[u8]]) -> [u8] {
  places = most_places(decimals)
  spelling(decimals.sum(decimal => units(decimal, places)), places)
}

// How many digits a decimal has after its point.
pub spec fn places_of(decimal: [u8]) -> Int { max(decimal.size - decimal.find_or_end('.') - 1, 0) }

pub spec fn most_places(decimals: [[u8]]) -> Int {
  claim result >= 0 and every decimal in decimals { places_of(decimal) <= result }
  claim result == 0 or any decimal in decimals { places_of(decimal) == result }

  last = decimals.last() else return 0
  max(most_places(decimals[..decimals.size - 1]), places_of(last))
}

// A decimal's value times ten to the power of `places`, which is at least as many as it has.
pub spec fn units(decimal: [u8], places: Int) -> Int {
  signed(decimal.starts_with("-"), shifted(decimal, places - places_of(decimal)))
}

pub spec fn signed(is_negative: Bool, size: Int) -> Int {
  if is_negative { -size } else { size }
}

// The number that a decimal's digits spell, with this many zeros after them.
pub spec fn shifted(decimal: [u8], zeros: Int) -> Int {
  value_of_digits(digits_in(decimal), 10) * pow10(zeros)
}

pub spec fn digits_in(decimal: [u8]) -> [u8] { decimal.filter(byte => '0' <= byte <= '9') }

// Writes `count` units of the last of `places` places, so -25 at 2 places is -0.25.
pub spec fn spelling(count: Int, places: Int) -> [u8] {
  digits = zero_padded(max(count, -count), places + 1)
  (if count < 0 { "-" } else { "" }).bytes + with_point(digits, places)
}

pub spec fn with_point(digits: [u8], places: Int) -> [u8] {
  point = digits.size - places
  if 0 < point < digits.size { digits[..point] + ['.'] + digits[point..] } else { digits }
}

pub spec fn are_digits(bytes: [u8]) -> Bool {
  every byte in bytes { '0' <= byte <= '9' }
}
