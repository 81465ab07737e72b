import ../support/helpers { checked, problems_of_x, values_of_x }

test "a join spells text, numbers and booleans as they're written" {
  expect values_of_x(`"text"`, `"join": ["buyer.name", "total", "is_gift"], "with": ", "`)
    == [`"Ada, 19.90, true"`, `"Bo, 0, false"`]
  expect values_of_x(`"text"`, `"join": [{"constant": "#"}, "id"]`) == [`"#7"`, `"#8"`]
}

test "each part has to be a scalar that's present, even for an optional target" {
  expect problems_of_x(each(`"text"`, `"text?"`), `"join": ["buyer", "note"]`) == [
    "x[join][0]: must be text, a number or a boolean, but buyer is a record",
    "x[join][1]: note may be absent, so it needs a guard or a fallback",
  ]
}

test "a join only makes text" {
  expect problems_of_x(`"integer"`, `"join": ["id"]`)
    == ["x: must be an integer, but is given joined text"]
  expect problems_of_x(`{"one_of": ["open", "paid"]}`, `"join": ["status"]`).size == 1
}

test "a list in the source can be joined" {
  rules = `[{"to": "x", "join": "a", "with": "-"}]`
  mapping = checked(`{"x": "text?"}`, rules, `{"a": {"list": "text", "optional": true}}`)
  expect mapping.convert_json(`{"a": ["", "b", ""]}`) == `{"x":"-b-"}`
  expect mapping.convert_json(`{"a": []}`) == `{"x":""}`
  expect mapping.convert_json(`{}`) == `{}`
}

test "a join keeps the spaces and escapes in its parts and its separator" {
  mapping =
    checked(`{"x": "text"}`, `[{"to": "x", "join": "a", "with": " \t"}]`, `{"a": {"list": "text"}}`)
  expect mapping.convert_json(`{"a": [" b ", "\"\\", "C\n"]}`) == `{"x":" b  \t\"\\ \tC\n"}`
}

test "a join of something that isn't a list doesn't blame the target" {
  expect problems_of_x(`"text"`, `"join": "id"`)
    == ["x[join]: must be a list, but id is an integer"]
}

test "a count, a sum and a pick can be joined" {
  mapping = checked(
    `{"x":"text"}`,
    `[{"to":"x","join":[{"count":"a"},{"sum":"a"},{"first":"a","fallback":{"constant":"none"}}],"with":"/"}]`,
    `{"a":{"list":"decimal"}}`,
  )
  expect mapping.convert_json(`{"a":[-0.0,19.9,0.10]}`) == `{"x":"3/20.00/-0.0"}`
  expect mapping.convert_json(`{"a":[]}`) == `{"x":"0/0/none"}`
}
