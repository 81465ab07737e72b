import ./support/helpers { checked, checked_x }

const source = `
  {
    "a": "text?",
    "b": {"record": {"c": "text?", "d": "text?"}},
    "e": {"list": {"record": {"a": "text?", "f": {"list": "text"}}}}
  }
  `

fn unused(shape: Str, value: Str) -> List<Text> { checked_x(shape, value, source).unused_fields() }

test "the outermost unused fields are listed, in the schema's order" {
  expect unused(`"text"`, `"constant": ""`) == ["a", "b", "e"]
  expect unused(`"text?"`, `"from": "b.d"`) == ["a", "b.c", "e"]
}

test "a field of any kind is listed if it's unused" {
  shape = each(
    `"text"`,
    `"integer"`,
    `"number?"`,
    `"boolean"`,
    `"scalar"`,
    `{"one_of": ["b"]}`,
    `{"list": "text"}`,
    `{"record": {}}`,
  )
  expect checked(`{}`, `[]`, "\{\"a\": {shape}}").unused_fields() == ["a"]
}

test "moving a record uses all of it" {
  expect unused(`{"record": {"c": "text?", "d": "text?"}}`, `"from": "b"`) == ["a", "e"]
  expect unused("\{\"record\": {source}}", `"from": []`) == []
}

test "a condition uses the field that it tests, but not what's inside it" {
  expect unused(`"text?"`, `"if": {"present": "b"}, "then": "a"`) == ["b.c", "b.d", "e"]

  rules = `[{"when": {"not": {"all": [{"field": "b.c", "equals": ""}]}}, "then": [], "else": [{"to": "x", "from": "a"}]}]`
  expect checked(`{"x": "text?"}`, rules, source).unused_fields() == ["b.d", "e"]
}

test "lookups, joins and fallbacks use their sources" {
  value = `"join": [{"lookup": "a", "table": {}, "fallback": {"from": "b.c", "fallback": {"constant": ""}}}]`
  expect unused(`"text"`, value) == ["b.d", "e"]
}

test "an item's fields are told apart from the source's" {
  texts = `{"list": "text?"}`
  expect unused(texts, `"each": "e", "as": "i", "item": "i.a"`) == ["a", "b", "e[].f"]
  expect unused(texts, `"each": "e", "as": "b", "item": "b.a"`) == ["a", "b", "e[].f"]
  expect unused(texts, `"each": "e", "as": "i", "item": "a"`) == ["b", "e[]"]
  expect unused(texts, `"each": "e", "as": "i", "where": {"present": "i.f"}, "item": "a"`)
    == ["b", "e[].a", "e[].f[]"]
  expect unused(texts, `"each": "e", "as": "a", "item": "a.a", "fallback": ["a"]`) == ["b", "e[].f"]
  expect unused(
    texts,
    `"each": "e", "as": "i", "item": {"join": {"each": "i.f", "as": "i", "item": "i"}}`,
  ) == ["a", "b", "e[].a"]
}

test "an unused field with an odd name isn't taken for one that's used" {
  odd = `
    {
      "a": {"record": {"b": {"list": "text"}, "": "text", "b[]": "text"}},
      "a.b": "text",
      "": {"record": {"a": "text", "[\"\"]": "text"}}
    }
    `
  rules = `[{"when": {"present": ""}, "then": [{"to": "x", "join": "a.b"}]}]`
  expect checked(`{"x": "text?"}`, rules, odd).unused_fields()
    == [`a[""]`, `a["b[]"]`, `["a.b"]`, `[""].a`, `[""]["[\"\"]"]`]
}
