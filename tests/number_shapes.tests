// Tests the shapes `integer`, `decimal` and `decimal_text`.
import json
import mappings { Mismatch }
import ./support/helpers { answer, checked, problems_of_x }

// A source whose only field, a, has this shape.
fn only_a(shape: Str) -> Text { "\{\"a\": {shape}}" }

test "a number is an integer just if it has no fraction and no exponent" {
  whole = each("", "-") + each("0", "7", "1234567890".repeat(5))
  rest = each("", ".0", ".5") + each("", "e0", "E2", "e+2", "e-2")
  mapping = checked(`{}`, `[]`, `{"a": "integer"}`)
  document = "\{\"a\": {whole}{rest}}"
  if rest.is_empty() {
    expect mapping.convert_json(document) == `{}`
  } else {
    expect mapping.convert_json(document) fails Mismatch { at: "a", fault: :expected(:integer) }
  }
}

test "a number is a decimal just if it has no exponent" {
  number = each("", "-") + each("0", "7", "1234567890".repeat(5)) + each("", ".0", ".50")
  exponent = each("", "e0", "E2", "e+2", "e-2")
  mapping = checked(`{"a": "decimal"}`, `[{"to": "a", "from": "a"}]`, `{"a": "decimal"}`)
  document = "\{\"a\":{number}{exponent}}"
  if exponent.is_empty() {
    expect mapping.convert_json(document) == document
  } else {
    expect mapping.convert_json(document) fails Mismatch { at: "a", fault: :expected(:decimal) }
  }
}

fn is_digits(text: Str) -> Bool {
  not text.is_empty() and text.bytes.all(byte => byte.is_digit())
}

fn spells_a_decimal(text: Str) -> Bool {
  (whole, fraction) = (text.strip_prefix("-") else text).cut('.')
  is_digits(whole) and (whole == "0" or not whole.starts_with("0")) and is_digits(fraction else "0")
}

test "a text is decimal text just if it's exactly a decimal" {
  mapping = checked(`{}`, `[]`, `{"a": "decimal_text"}`)
  var texts: List<Text> = [""]
  for _ in 0..4 {
    texts = texts.flat_map(text => "01-+.eE \n٣".char_list().map(last => "{text}{last}")) + [""]
  }

  for text in texts + ["19.90", "-0.50", "007", "0,1", "NaN", "1_000", "0x10", "1.2.3", "1\u{0}"] {
    expect answer(mapping, "\{\"a\": {json.quote(text)}}")
      == if spells_a_decimal(text) { `{}` } else { "a must be decimal text" }
  }
}

test "a decimal or decimal text fits itself and wider types, and only narrower types fit it" {
  shapes: List<Str> = [
    `"integer"`,
    `"decimal"`,
    `"number"`,
    `"decimal_text"`,
    `"text"`,
    `{"one_of": ["1"]}`,
    `"boolean"`,
    `"scalar"`,
  ]
  (shape, narrower, wider): (Str, List<Str>, List<Str>) = each(
    (`"decimal"`, [`"integer"`, `"decimal"`], [`"decimal"`, `"number"`, `"scalar"`]),
    (`"decimal_text"`, [`"decimal_text"`], [`"decimal_text"`, `"text"`, `"scalar"`]),
  )

  expect shapes.filter(other => problems_of_x(shape, `"from": "a"`, only_a(other)) == [])
    == narrower
  expect shapes.filter(other => problems_of_x(other, `"from": "a"`, only_a(shape)) == []) == wider
}

test "constants, tables and equals values are held to a decimal and to decimal text" {
  expect problems_of_x(`"decimal"`, `"constant": 1e2`, only_a(`"text"`))
    == ["x: constant must be a decimal"]
  expect problems_of_x(`"decimal_text"`, `"constant": ` + each(`"1."`, `1`), only_a(`"text"`))
    == ["x: constant must be decimal text"]
  expect problems_of_x(`"decimal_text"`, `"join": [{"constant": 1}]`, only_a(`"text"`))
    == ["x: must be decimal text, but is given joined text"]
  expect problems_of_x(
    `"decimal?"`,
    `"lookup": "a", "table": {"01": 1e2}`,
    only_a(`"decimal_text"`),
  ) == [`x: a is decimal text, so it's never "01"`, `x: table["01"] must be a decimal`]

  choice = `"if": {"field": "a", "equals": $}, "then": "a"`
  expect problems_of_x(`"scalar?"`, choice.replace("$", "1e2"), only_a(`"decimal"`)) == []
  expect problems_of_x(`"scalar?"`, choice.replace("$", `"1"`), only_a(`"decimal"`))
    == [`x: a is a decimal, so it's never "1"`]
  expect problems_of_x(`"scalar?"`, choice.replace("$", `"free"`), only_a(`"decimal_text"`))
    == [`x: a is decimal text, so it's never "free"`]
}

test "conditions, lookups and joins treat a decimal as a number" {
  rules = `[{"to": "x", "if": {"field": "a", "equals": 1.5}, "then": {"join": ["a"]}}]`
  mapping = checked(`{"x": "text?"}`, rules, `{"a": "decimal"}`)
  expect mapping.convert_json(`{"a": 1.50}`) == `{"x":"1.50"}`
  expect mapping.convert_json(`{"a": 1.51}`) == `{}`
  expect problems_of_x(`"text?"`, `"lookup": "a", "table": {}`, only_a(`"decimal"`))
    == ["x: a is a decimal, so it can't be looked up"]
}

test "conditions, lookups and joins treat decimal text as text" {
  rules = `
    [
      {"to": "x", "if": {"field": "a", "equals": "1.5"}, "then": {"join": ["a"]}},
      {"to": "y", "lookup": "a", "table": {"1.50": 1, "0": 2, "-0": 3}}
    ]
    `
  mapping = checked(`{"x": "text?", "y": "integer?"}`, rules, `{"a": "decimal_text"}`)
  expect mapping.convert_json(`{"a": "1.5"}`) == `{"x":"1.5"}`
  expect mapping.convert_json(`{"a": "1.50"}`) == `{"y":1}`
  expect mapping.convert_json(`{"a": "-0"}`) == `{"y":3}`
  expect problems_of_x(`"text"`, `"lookup": "a", "table": {"1": ""}`, only_a(`"decimal_text"`))
    == ["x: the table can't list every value of a, so it needs a fallback"]
}
