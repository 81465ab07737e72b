// Tests `number`, which makes a decimal of an amount in text.
import mappings { Mismatch }
import ../support/helpers { checked, problems }

const source = `{"p":"decimal_text?"}`
const target = `{"n":"decimal"}`

const rules =
  `[{"when":{"present":"p"},"then":[{"to":"n","number":"p"}],"else":[{"to":"n","constant":0}]}]`

test "an amount in text becomes a decimal with the same spelling" {
  mapping = checked(target, rules, source)
  amount = each("-0.50", "-0", "19.90", "1234567890".repeat(5) + ".000")
  expect mapping.convert_json("\{\"p\":\"{amount}\"}") == "\{\"n\":{amount}}"
  expect mapping.convert_json(`{}`) == `{"n":0}`
  expect mapping.convert_json(each(`{"p":"007"}`, `{"p":5}`)) fails Mismatch { at: "p", .. }
}

test "the check refuses plain text, an integer target, and values of other shapes" {
  expect problems(target, rules, `{"p":"text?"}`)
    == ["n[number]: must be decimal text, but p is text"]
  expect problems(`{"n":"integer"}`, rules, source)
    == ["n: must be an integer, but is given a decimal"]
  expect problems(target, rules.replace("0", "1e2"), source) == ["n: constant must be a decimal"]
  expect problems(target, rules.replace(`"present":"p"`, `"field":"p","equals":"free"`), source)
    == [`the target: p is decimal text, so it's never "free"`]
}

test "a number is absent if its text is" {
  unguarded = `[{"to":"n","number":"p"}]`
  expect problems(target, unguarded, source)
    == ["n[number]: p may be absent, so it needs a guard or a fallback"]
  expect checked(`{"n":"scalar?"}`, unguarded, source).convert_json(`{}`) == `{}`

  mapping =
    checked(`{"n":"number"}`, `[{"to":"n","number":"p","fallback":{"constant":1e2}}]`, source)
  expect mapping.convert_json(`{"p":null}`) == `{"n":1e2}`
}
