import json
import mappings { Mapping, Mismatch }
import ./support/helpers { bare_order, checked, full_order, values_of_x }

test "fields are written in the order of the rules, and absent ones are left out" {
  mapping = checked(
    `{"kind": "text", "who": {"record": {"name": "text", "city": "text?"}}}`,
    `
      [
        {"to": "who", "fields": [
          {"to": "city", "from": "shipping.city"},
          {"to": "name", "from": "buyer.name"}
        ]},
        {"to": "kind", "constant": "sale"}
      ]
      `,
  )

  expect mapping.convert_json(full_order) == `{"who":{"city":"Leeds","name":"Ada"},"kind":"sale"}`
  expect mapping.convert_json(bare_order) == `{"who":{"name":"Bo"},"kind":"sale"}`
}

test "a fallback is used only for an absent value" {
  expect values_of_x(`"text"`, `"from": "note", "fallback": "buyer.name"`)
    == [`"Ring twice"`, `"Bo"`]

  mapping = checked(
    `{"x": "scalar"}`,
    `[{"to": "x", "from": "a", "fallback": {"constant": 1}}]`,
    `{"a": "scalar?"}`,
  )
  value = each(`""`, `0`, `false`)
  expect mapping.convert_json("\{\"a\":{value}}") == "\{\"x\":{value}}"
  expect mapping.convert_json(each(`{}`, `{"a":null}`)) == `{"x":1}`
}

test "an absent item keeps its place in a list" {
  expect values_of_x(`{"list": "text?"}`, `"list": ["note", "status"]`)
    == [`["Ring twice","paid"]`, `[null,"open"]`]
}

test "a moved value arrives as it was" {
  schema = `{"a": {"list": "scalar?"}, "b.c": {"record": {"d": "text?"}}}`
  document = `{"a":[19.90,-0,1E400,123456789012345678901234567890,"é\n",null],"b.c":{"d":null}}`
  mapping = checked(schema, `[{"to": "a", "from": "a"}, {"to": "b.c", "from": ["b.c"]}]`, schema)
  expect mapping.convert_json(document) == document
}

test "an empty path is the whole source" {
  mapping =
    checked(`{"x": {"record": {"a": "text"}}}`, `[{"to": "x", "from": []}]`, `{"a": "text"}`)
  expect mapping.convert_json(`{"a": "b"}`) == `{"x":{"a":"b"}}`
}

test "an invalid source is refused, even where the mapping doesn't look" {
  mapping = checked(`{}`, `[]`)
  expect mapping.convert_json(full_order.replace(`"B"`, `2`)) fails Mismatch {
    at: "lines[1].sku",
    fault: :expected(:text),
  }

  expect mapping.convert_json(`null`) fails Mismatch { at: "", fault: :absent }
  expect mapping.convert_json(`{`) fails json.Error { .. }
}

test "a mismatch quotes a name that could be taken for another place" {
  mapping = checked(`{}`, `[]`, `{"a": {"record": {"": "text"}}}`)
  expect mapping.convert_json(`{"a": {}}`) fails Mismatch { at: `a[""]`, fault: :absent }
  expect mapping.convert_json(`{"a[0]": 1}`) fails Mismatch {
    at: `["a[0]"]`,
    fault: :unknown_field,
  }
}

fn built_in_mapping() -> Mapping {
  checked(`{"x": "integer"}`, `[{"to": "x", "from": "id"}]`) catch _ {
    panic("it passes the check")
  }
}

const built_in: Mapping = built_in_mapping()

test "a mapping can be a constant, which is checked when the program is built" {
  expect built_in.convert_json(bare_order) == `{"x":8}`
}
