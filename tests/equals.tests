// Tests `equals`, whose code for comparing numbers the claims share.
import ./support/helpers { checked, problems }

// Returns the items of a list that equal a value.
fn equal_items(list: Str, value: Str) -> Text {
  schema = `{"a": {"list": "scalar"}}`
  test = "\{\"field\": \"i\", \"equals\": {value}}"
  rules = `[{"to": "a", "each": "a", "as": "i", "item": "i", "where": ` + test + "}]"
  checked(schema, rules, schema).convert_json("\{\"a\": {list}}")
}

test "equals compares texts exactly, numbers by their exact values, and nothing across types" {
  expect equal_items(`["b", " b", " b ", " B"]`, `" b"`) == `{"a":[" b"]}`
  expect equal_items(`[1.0, 10e-1, 1.00000000000000000001, "1", true]`, `1`) == `{"a":[1.0,10e-1]}`
  expect equal_items(`[1e1000000000000000, 1E1000000000000000]`, `1e1000000000000000`)
    == `{"a":[1e1000000000000000,1E1000000000000000]}`
}

test "equals compares numbers by value, however long their exponents are" {
  expect equal_items(`[0e1000000000000000, 1e-1000000000000000]`, `0`)
    == `{"a":[0e1000000000000000]}`
  expect equal_items(`[10e999999999999999, 1e1000000000000001]`, `1e1000000000000000`)
    == `{"a":[10e999999999999999]}`
}

// The number `digits` times ten to the power of `exponent`. Only zero's digits end in 0. It's
// spelled from those parts, so what's expected doesn't depend on any reader of numbers.
data Exact { sign: Str, digits: Str, exponent: i128 }

fn Exact.equals(self, other: Exact) -> Bool {
  self == other or (@digits == "0" and other.digits == "0")
}

fn Exact.spellings(self) -> List<Text> {
  [
    "{@sign}{@digits}e{@exponent}",
    "{@sign}{@digits}.00E{if @exponent < 0 { "-" } else { "+" }}000{@exponent.abs()}",
    "{@sign}0.0{@digits}e{@exponent + i128(@digits.size) + 1}",
  ]
}

// Spellings with zeros after the digits, and one with no exponent if that's short enough.
fn Exact.longer_spellings(self) -> List<Text> {
  zeros = if @digits == "0" { "" } else { "00" }
  padded = ["", ".0"].map(rest => "{@sign}{@digits}{zeros}{rest}e{@exponent - 2}")
  if @exponent.abs() < 100 { padded + [@written_out()] } else { padded }
}

fn Exact.written_out(self) -> Text {
  places = Int(-@exponent)
  if places <= 0 {
    return @sign + @digits + "0".repeat(if @digits == "0" { 0 } else { -places })
  }

  padded = @digits.pad_start(places + 1, '0')
  "{@sign}{padded[..padded.size - places]}.{padded[padded.size - places..]}"
}

// Numbers that differ only a little, with exponents close to this one, or else 0 or its opposite.
fn numbers_near(exponent: i128) -> List<Exact> {
  var numbers = List<Exact>()
  for sign in ["", "-"] {
    for digits in ["0", "1", "100000000000000000001"] {
      for other in [exponent - 1, exponent, exponent + 1, 0, -exponent] {
        numbers.push(Exact { sign, digits, exponent: other })
      }
    }
  }

  numbers
}

test "equals passes for each spelling of its number and for no other, at any size" {
  var exponent = i128(each(1, -1))
  for _ in 0..each(0..=24) { exponent *= 10 }

  schema = `{"a": {"list": "number"}}`
  numbers = numbers_near(exponent)
  document = "\{\"a\":[{numbers.flat_map(number => number.spellings()).join(",")}]}"
  for wanted in numbers {
    equal = numbers.filter(number => number.equals(wanted)).flat_map(number => number.spellings())
    for spelling in wanted.spellings() {
      rules = `[{"to": "a", "each": "a", "as": "i", "item": "i", "where": {"field": "i", "equals": `
        + "{spelling}}}]"
      expect checked(schema, rules, schema).convert_json(document) == "\{\"a\":[{equal.join(",")}]}"
    }
  }
}

fn choice_on(value: Str) -> Text {
  `[{"to":"a","if":{"field":"n","equals":$},"then":{"constant":true},"else":{"constant":false}}]`.replace(
    "$",
    value,
  )
}

fn comparison_problems(kind: Str, value: Str) -> List<Text> {
  problems(`{"a":"boolean"}`, choice_on(value), "\{\"n\":\"{kind}\"}")
}

// Whether a field of this kind that holds `held` equals the value.
fn is_equal(kind: Str, held: Str, value: Str) -> Bool {
  mapping = checked(`{"a":"boolean"}`, choice_on(value), "\{\"n\":\"{kind}\"}")
  mapping.convert_json("\{\"n\":{held}}") == `{"a":true}`
}

test "an integer may be compared with any whole number, and a decimal with any number" {
  expect is_equal("integer", "1", each("1.0", "10e-1"))
  expect is_equal("integer", "1000", "1e3") and not is_equal("integer", "1", "1e3")
  expect is_equal("integer", "0", "0e-7") and not is_equal("integer", "1", "1e99999999999999999999")
  expect is_equal("decimal", "1.50", "15e-1")

  refused = each("1.5", "15e-1", `"1"`)
  expect comparison_problems("integer", refused) == ["a: n is an integer, so it's never {refused}"]
}

test "a lookup's key still has to be spelled as an integer, and decimal text is no number" {
  key = each("1.0", "1e3")
  rules = "[\{\"to\":\"a\",\"lookup\":\"n\",\"table\":\{\"{key}\":true}}]"
  expect problems(`{"a":"boolean?"}`, rules, `{"n":"integer"}`)
    == ["a: n is an integer, so it's never \"{key}\""]
  expect comparison_problems("decimal_text", key) == ["a: n is decimal text, so it's never {key}"]
}

test "a number is refused just if no value of the field's type equals it, however it's spelled" {
  sign = each("", "-")
  digits = each("0", "7", "105", "100000000000000000001")
  far = i128.parse("1" + "0".repeat(each(15, 19, 30)))
  for exponent in [-far, -22, -3, -2, -1, 0, 1, 2, 22, far] {
    number = Exact { sign, digits, exponent }
    is_whole = digits == "0" or exponent >= 0
    for spelling in number.spellings() + number.longer_spellings() {
      expect comparison_problems("integer", spelling).is_empty() == is_whole
      expect comparison_problems("decimal", spelling) == []
      if 0 <= exponent <= 22 { expect is_equal("integer", number.written_out(), spelling) }
    }
  }
}
