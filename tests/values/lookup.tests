import ../support/helpers { checked, problems, problems_of_x, values_of_x }

test "a table that lists every option needs no fallback" {
  expect values_of_x(`"integer"`, `"lookup": "status", "table": {"open": 1, "paid": 2}`)
    == ["2", "1"]
  expect values_of_x(`"integer"`, `"lookup": "is_gift", "table": {"true": 1, "false": 0}`)
    == ["1", "0"]
}

test "a table that may miss needs a fallback or an optional target" {
  expect problems_of_x(`"integer"`, `"lookup": "status", "table": {"open": 1}`)
    == [`x: the table needs a fallback, or an entry for status being "paid"`]
  expect problems_of_x(`"integer"`, `"lookup": "buyer.name", "table": {"Ada": 1}`)
    == ["x: the table can't list every value of buyer.name, so it needs a fallback"]

  expect values_of_x(`"integer"`, `"lookup": "id", "table": {"7": 1}, "fallback": "id"`)
    == ["1", "8"]
  expect values_of_x(`"integer?"`, `"lookup": "note", "table": {"Ring twice": 2}`)
    == ["2", "absent"]
}

test "an optional key needs a guard, even if the table is complete" {
  _ = checked(
    `{"x": "text"}`,
    `[{"to": "x", "lookup": "a", "table": {"true": "", "false": ""}}]`,
    `{"a": "boolean"}`,
  )
  expect problems(
    `{"x": "text"}`,
    `[{"to": "x", "lookup": "a", "table": {"true": "", "false": ""}}]`,
    `{"a": "boolean?"}`,
  ) == ["x: a may be absent, so it needs a guard or a fallback"]
}

test "each entry has to fit, and have a key that can occur" {
  expect problems_of_x(`"integer"`, `"lookup": "status", "table": {"open": null, "paid": "2"}`)
    == [`x: table["open"] is required`, `x: table["paid"] must be an integer`]
  expect problems_of_x(`"integer?"`, `"lookup": "status", "table": {"payed": 1}`)
    == [`x: status is one of "open", "paid", so it's never "payed"`]

  key = each("07", "7.0", "-0", "+7", "")
  expect problems_of_x(`"integer?"`, "\"lookup\": \"id\", \"table\": \{\"{key}\": 1}")
    == ["x: id is an integer, so it's never \"{key}\""]
}

test "a number isn't a key, since 1.5 has many spellings" {
  expect problems_of_x(`"integer?"`, `"lookup": "total", "table": {}`)
    == ["x: total is a number, so it can't be looked up"]
}

test "the integer -0 is looked up as 0, and the text isn't" {
  rules = `[{"to": "x", "lookup": "a", "table": {"0": 1}}]`
  expect checked(`{"x": "integer?"}`, rules, `{"a": "integer"}`).convert_json(`{"a": -0}`)
    == `{"x":1}`
  expect checked(`{"x": "integer?"}`, rules, `{"a": "text"}`).convert_json(`{"a": "-0"}`) == `{}`
}

test "a text has to match its key exactly" {
  rules = `[{"to": "x", "each": "a", "as": "key", "item": {"lookup": "key", "table": {"b": 1, " b": 2, "": 3}}}]`
  mapping = checked(`{"x": {"list": "integer?"}}`, rules, `{"a": {"list": "text"}}`)
  expect mapping.convert_json(`{"a": ["b", " b", "", "b ", "B", " "]}`)
    == `{"x":[1,2,3,null,null,null]}`
}

test "a null entry falls back, and an empty one doesn't" {
  rules = `[{"to":"x","lookup":"k","table":{"a":null,"b":""},"fallback":{"constant":"other"}}]`
  mapping = checked(`{"x":"text"}`, rules, `{"k":"text"}`)
  expect mapping.convert_json(each(`{"k":"a"}`, `{"k":"c"}`)) == `{"x":"other"}`
  expect mapping.convert_json(`{"k":"b"}`) == `{"x":""}`
}
