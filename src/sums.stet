// Adds decimals exactly, in time that's in step with their total length.
//
// Each digit is added to its column, and nothing is carried until the end. Carrying as each item is
// added would let a short one run through all of a long total, as 1 and -1 do with 999….
import json { Number }
import ./lemmas/carrying { worth }
import ./lemmas/totals
import ./shapes
import ./specs/exact_total { are_digits, most_places, places_of, units }

pub fn sum(items: [[u8]]) -> Number {
  claim result.source == exact_total.total(items)
  claim shapes.is_decimal(result)
  claim if every item in items { not item.has('.') } { shapes.is_integer(result) }
  claim never panics
  claim terminates

  var places = 0, before_point = 0
  for index, item in items {
    invariant places == most_places(items[..index])

    places = max(places, count_places(item))
    before_point = max(before_point, item.size - count_places(item))
  }

  // The first column is the last place after the point.
  var columns = List.filled(places + before_point + 1, 0)
  for index, item in items {
    invariant worth(columns) == items[..index].sum(done => units(done, places))

    // An item adds at most one digit to a column, which is why none can overflow.
    invariant every column in columns { -9 * index <= column <= 9 * index }

    add(edit columns, item, places, proof_only(9 * index))
  }

  if carried(columns, 1) is some(digits) { return spell(false, digits, places) }
  spell(true, carried(columns, -1) else panic("a total has only one sign"), places)
}

fn count_places(decimal: [u8]) -> Size {
  claim result == places_of(decimal)

  max(decimal.size - decimal.find_or_end('.') - 1, 0)
}

// No list has enough items to take a column past this, so none can overflow.
const column_limit = 9 * (1 << 56)

// Adds each of a decimal's digits to its column. No column is further from 0 than `bound`.
fn add(edit columns: List<Int>, decimal: [u8], places: Int, bound: ProofOnly<Int>) {
  proved require places_of(decimal) <= places,
    places + decimal.size - places_of(decimal) <= columns.size
  proved require bound <= column_limit, every column in columns { -bound <= column <= bound }
  claim columns.size == old columns.size
  claim worth(columns) == worth(old columns) + units(decimal, places)
  claim every column in columns { -bound - 9 <= column <= bound + 9 }

  is_negative = decimal.starts_with("-")
  var at = places - count_places(decimal)
  for index, byte in reverse decimal {
    invariant every i in at..columns.size { -bound <= columns[i] <= bound }

    // The digits that remain are worth just what the columns still lack.
    invariant worth(columns)
        + exact_total.signed(is_negative, exact_total.shifted(decimal[..index], at))
      == worth(old columns) + units(decimal, places)

    proof carrying.last_digit_is_shifted(decimal[..=index], at)
    if byte.is_digit() {
      digit = Int(byte - '0')
      step = if is_negative { -digit } else { digit }
      proof carrying.column_adds_to_worth(columns, at, step)
      columns[at] += step
      at += 1
    }
  }
}

// Returns the digits of `sign` times the columns' total, or none if that's negative.
fn carried(columns: [Int], sign: Int) -> List<u8>? {
  proved require sign == 1 or sign == -1
  proved require every column in columns { -column_limit <= column <= column_limit }
  claim (result is none) == (sign * worth(columns) < 0)
  claim if result is some(digits) {
    are_digits(digits)
      and digits.size >= columns.size
      and value_of_digits(digits, 10) == sign * worth(columns)
  }

  // The digits are found from the last to the first.
  var digits = List<u8>(), carry = 0
  for index, column in columns {
    invariant digits.size == index and are_digits(digits)
    invariant carrying.with_carry(digits, carry) == sign * worth(columns[..index])

    due = sign * column + carry
    proof carrying.carrying_keeps_worth(digits, due)
    digits.push('0' + u8(due.floor_mod(10)))
    carry = due.floor_div(10)
  }

  proof carrying.carry_has_the_sign(digits, carry)
  if carry < 0 { return none }
  while carry > 0 {
    invariant carrying.with_carry(digits, carry) == sign * worth(columns)

    proof carrying.carrying_keeps_worth(digits, carry)
    digits.push('0' + u8(carry % 10))
    carry /= 10
  }

  digits.reverse()
  digits
}

// Puts a point before the last `places` digits, and drops the needless zeros at their start.
fn spell(is_negative: Bool, digits: [u8], places: Size) -> Number {
  proved require are_digits(digits), places < digits.size
  proved require not is_negative or value_of_digits(digits, 10) > 0
  spec count = exact_total.signed(is_negative, value_of_digits(digits, 10))

  claim result.source == exact_total.spelling(count, places)
  claim shapes.is_decimal(result) and (places > 0 or shapes.is_integer(result))

  point = digits.size - places
  var start = 0
  while start < point - 1 and digits[start] == '0' {
    invariant value_of_digits(digits[start..], 10) == value_of_digits(digits, 10)

    proof totals.first_digit_is_shifted(digits[start..])
    start += 1
  }

  proof totals.digits_are_padded(digits[start..], places + 1)
  var bytes = List<u8>()
  if is_negative { bytes.push('-') }
  bytes.extend(digits[start..point])
  if places > 0 {
    bytes.push('.')
    bytes.extend(digits[point..])
  }

  proof totals.spelling_is_a_decimal(count, places)
  text = bytes.utf8() else panic("digits are text")
  Number.of(text) else panic("digits spell a number")
}
