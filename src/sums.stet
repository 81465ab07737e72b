// Adds decimals exactly, in time that's in step with their total length.
//
// Each digit is added to its column, and nothing is carried until the end. Carrying as each item is
// added would let a short one run through all of a long total, as 1 and -1 do with 999….
import json { Number }

pub fn sum(decimals: [Str]) -> Number {
  var places = 0, before_point = 0
  for decimal in decimals {
    places = max(places, count_places(decimal))
    before_point = max(before_point, decimal.size - count_places(decimal))
  }

  // The first column is the last place after the point.
  var columns = List.filled(places + before_point + 1, 0)
  for decimal in decimals { add(edit columns, decimal, places - count_places(decimal)) }

  if carried(columns, 1) is some(digits) { return spell("", digits, places) }
  spell("-", carried(columns, -1) else panic("a total has only one sign"), places)
}

// Returns how many digits there are after the point.
fn count_places(decimal: [u8]) -> Size { max(decimal.size - decimal.find_or_end('.') - 1, 0) }

// Adds each of a decimal's digits to a column, with the last at `first_column`.
fn add(edit columns: List<Int>, decimal: [u8], first_column: Size) {
  sign = if decimal.starts_with("-") { -1 } else { 1 }
  var column = first_column
  for byte in reverse decimal {
    if byte.is_digit() {
      columns[column] += sign * Int(byte - '0')
      column += 1
    }
  }
}

// Returns the digits of `sign` times the columns' total, or none if that's negative. There's at
// least one digit for each column.
fn carried(columns: [Int], sign: Int) -> List<u8>? {
  var digits = List<u8>(), carry = 0
  for column in columns {
    due = sign * column + carry
    digits.push('0' + u8(due.floor_mod(10)))
    carry = due.floor_div(10)
  }

  if carry < 0 { return none }
  while carry > 0 {
    digits.push('0' + u8(carry % 10))
    carry /= 10
  }

  digits.reverse()
  digits
}

// Puts a point before the last `places` digits, and drops the needless zeros at their start.
fn spell(sign: Str, digits: [u8], places: Size) -> Number {
  point = digits.size - places
  var start = 0
  while start < point - 1 and digits[start] == '0' { start += 1 }

  var bytes = concat([sign, digits[start..point]])
  if places > 0 {
    bytes.push('.')
    bytes.extend(digits[point..])
  }

  text = bytes.utf8() else panic("digits are text")
  Number.of(text) else panic("digits spell a number")
}
