// Lemmas which show that a sum is exact, and how its total is spelled.
import json/grammar
import ../specs/exact_total {
  are_digits, digits_in, most_places, places_of, spelling, total, units, with_point,
}

// A sum is never rounded. Read as any decimal is, it has the places of the item with most, and is
// worth just what the items are together.
pub proof fn total_is_exact(decimals: [[u8]]) {
  spec places = most_places(decimals)

  claim places_of(total(decimals)) == places
  claim units(total(decimals), places) == decimals.sum(decimal => units(decimal, places))

  spelling_reads_back(decimals.sum(decimal => units(decimal, places)), places)
}

// A sum is spelled the same whatever the order of its items.
pub proof fn order_is_ignored(a: [[u8]], b: [[u8]]) {
  require is_permutation(a, b)
  claim total(a) == total(b)
}

// The lemmas from here on are about how numbers are spelled.

pub proof fn first_digit_is_shifted(digits: [u8]) {
  require not digits.is_empty()
  claim value_of_digits(digits, 10)
    == digit_of(digits[0]) * pow10(digits.size - 1) + value_of_digits(digits[1..], 10)

  if digits.size > 1 { first_digit_is_shifted(digits[..digits.size - 1]) }
}

// A number has only one spelling with at least `width` digits and no needless zero.
pub proof fn digits_are_padded(digits: [u8], width: Int) {
  require are_digits(digits), 1 <= width <= digits.size
  require digits.size == width or digits[0] != '0'
  claim digits == zero_padded(value_of_digits(digits, 10), width)

  if digits.size > 1 and digits[0] == '0' {
    first_digit_is_shifted(digits)
    digits_are_padded(digits[1..], width - 1)
  }
}

pub proof fn spelling_is_a_decimal(count: Int, places: Int) {
  require places >= 0

  spec text = spelling(count, places)

  claim grammar.number_end(text, 0) == text.size
  claim every byte in text {
    '0' <= byte <= '9' or byte == '-' or (byte == '.' and places > 0)
  }

  size = max(count, -count)
  digits = zero_padded(size, places + 1)
  start = if count < 0 { 1 } else { 0 }
  point = start + digits.size - places
  digits_are_skipped(text, start, point)
  if places > 0 { digits_are_skipped(text, point + 1, text.size) }
}

proof fn digits_are_skipped(text: [u8], from: Int, to: Int) {
  decreases to - from
  require 0 <= from <= to <= text.size, every i in from..to { '0' <= text[i] <= '9' }
  require to == text.size or text[to] == '.'
  claim grammar.skip_digits(text, from) == to

  if from < to { digits_are_skipped(text, from + 1, to) }
}

proof fn spelling_reads_back(count: Int, places: Int) {
  require places >= 0
  claim places_of(spelling(count, places)) == places
  claim units(spelling(count, places), places) == count

  size = max(count, -count)
  digits = zero_padded(size, places + 1)
  padding_is_worthless(size, places + 1)
  prove are_digits(digits) and digits.size > places
  prove digits_in(with_point(digits, places)) == digits
  prove digits_in(spelling(count, places)) == digits
  prove spelling(count, places).starts_with("-") == (count < 0)
}

proof fn padding_is_worthless(n: Int, width: Int) {
  decreases max(width, 0)
  require n >= 0
  claim value_of_digits(zero_padded(n, width), 10) == n

  if width > decimal(n).size { padding_is_worthless(n, width - 1) }
}
