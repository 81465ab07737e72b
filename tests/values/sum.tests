// Tests `sum` in a mapping. src/sums.tests has more on its arithmetic.
import mappings { Mismatch }
import ../support/helpers { checked, problems, values_of_x }

const source = `{"a":{"list":"decimal"}}`
const target = `{"s":"number"}`
const rules = `[{"to":"s","sum":"a"}]`

test "a sum is exact" {
  (items, total) = each(
    ("0.1,0.2", "0.3"),
    ("9007199254740993,0.001", "9007199254740993.001"),
    ("99.99,0.01", "100.00"),
    ("1,-1.25", "-0.25"),
    ("-1.50,1.5", "0.00"),
    ("-0", "0"),
    ("", "0"),
  )
  expect checked(target, rules, source).convert_json("\{\"a\":[{items}]}") == "\{\"s\":{total}}"
}

test "an item with an exponent is refused at its place" {
  expect checked(target, rules, source).convert_json(`{"a":[1,1e2]}`) fails Mismatch {
    at: "a[1]",
    fault: :expected(:decimal),
  }
}

test "the check refuses items that are numbers or text, or that may be absent" {
  (item, problem) = each(
    ("number", "s[sum][]: must be a decimal, but a[] is a number"),
    ("scalar", "s[sum][]: must be a decimal, but a[] is text, a number or a boolean"),
    ("decimal_text", "s[sum][]: must be a decimal, but a[] is decimal text"),
    ("decimal?", "s[sum][]: a[] may be absent, so it needs a guard or a fallback"),
  )
  expect problems(each(target, `{"s":"scalar?"}`), rules, source.replace("decimal", item))
    == [problem]
}

test "a sum fits an integer only if its items do, and never fits text" {
  expect problems(`{"s":"integer"}`, rules, source)
    == ["s[sum][]: must be an integer, but a[] is a decimal"]
  expect problems(`{"s":"decimal_text"}`, rules, source)
    == ["s: must be decimal text, but is given a sum"]

  mapping = checked(`{"s":"integer"}`, rules, `{"a":{"list":"integer"}}`)
  expect mapping.convert_json(`{"a":[7,-9]}`) == `{"s":-2}`
}

test "a sum is absent if its list is" {
  optional = `{"a":{"list":"decimal","optional":true}}`
  expect problems(target, rules, optional)
    == ["s[sum]: a may be absent, so it needs a guard or a fallback"]
  expect checked(`{"s":"decimal?"}`, rules, optional).convert_json(`{}`) == `{}`
}

test "the values stand inside one another" {
  value = `
    "sum": {"flatten": [
      {"each": "lines", "as": "l", "item": {"sum": ["l.count", {"number": {"constant": "0.50"}}]}},
      [{"count": "tags", "fallback": {"first": ["id"], "fallback": {"constant": 0}}}]
    ]}
    `
  expect values_of_x(`"decimal"`, value) == ["7.00", "8"]
}

test "a problem with what's added up is placed in brackets" {
  expect problems(`{"total":"decimal"}`, `[{"to":"total","sum":"a"}]`, `{"a":"text"}`)
    == ["total[sum]: must be a list, but a is text"]
  expect problems(
    `{"total":"decimal"}`,
    `[{"to":"total","sum":{"each":"a","as":"i","item":{"number":"i"}}}]`,
    `{"a":{"list":"text"}}`,
  ) == ["total[sum][][number]: must be decimal text, but i is text"]
}
