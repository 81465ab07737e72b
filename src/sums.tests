import big
import random { Rng }

test "a sum has as many places as the item with most, no needless zero, and no minus on zero" {
  (items, total) = each(
    ("", "0"),
    ("-0", "0"),
    ("-0.0", "0.0"),
    ("-1.50 1.5", "0.00"),
    ("1 -1.25", "-0.25"),
    ("1000 -999.999", "0.001"),
    ("-99.99 -0.01", "-100.00"),
    ("-10 -90", "-100"),
    ("9223372036854775807 1", "9223372036854775808"),
  )
  expect sum(items.words().map(item => item.bytes)).source == total
}

test "a carry may have more digits than any item" {
  sign = each("", "-")
  item = "{sign}9"
  expect sum(List.filled(111_111, item.bytes)).source == "{sign}999999"
}

// Nines and zeros are common, since they make long carries and borrows.
fn random_digits(edit rng: Rng, count: Int) -> Text {
  choices = ["9", "0", "09", "0123456789"][rng.below(4)]
  var digits = ""
  for _ in 0..count { digits.push_char(Char(choices[rng.below(choices.size)])) }
  digits
}

fn random_decimal(edit rng: Rng) -> Text {
  longest = if rng.below(2) == 0 { 3 } else { 45 }
  sign = if rng.below(2) == 0 { "-" } else { "" }
  whole = random_digits(edit rng, rng.below(longest))
  fraction = random_digits(edit rng, rng.below(longest))
  (if whole.is_empty() or whole.starts_with("0") { "{sign}0" } else { sign + whole })
    + if fraction.is_empty() { "" } else { ".{fraction}" }
}

// Pads each item to the same places, and adds them as integers.
pub fn plain_sum(items: [Text]) -> Text {
  places = items.map(item => (item.cut('.').1 else "").size).max() else 0
  var total = big.Integer.from_int(0)
  for item in items {
    (whole, fraction) = item.cut('.')
    units = big.Integer.parse_decimal(whole + (fraction else "").pad_end(places, '0'))
    total = total.add(units else panic("a decimal's digits are an integer"))
  }

  sign = if "{total}".starts_with("-") { "-" } else { "" }
  digits = "{total}".trim_prefix("-").pad_start(places + 1, '0')
  point = digits.size - places
  if places == 0 { sign + digits } else { "{sign}{digits[..point]}.{digits[point..]}" }
}

test "a sum is what big integers give, in any order" {
  var rng = random.new(each(1, 2, 3))
  for _ in 0..1000 {
    var items = List.filled_by(rng.below(12), _ => random_decimal(edit rng))
    total = plain_sum(items)
    expect sum(items.map(item => item.bytes)).source == total

    rng.shuffle(edit items)
    expect sum(items.map(item => item.bytes)).source == total
  }
}
