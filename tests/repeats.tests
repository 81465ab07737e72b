// Tests that a repeated name is refused with its place.
import mappings { Malformed }
import ./helpers { checked }

test "a table's repeated key is reported at its place" {
  rules = `[{"to":"n","lookup":"name","table":{"DE":"Germany","FR":"France","DE":"Denmark"}}]`
  expect mappings.read_rules(rules) fails Malformed { at: "[0].table.DE", reason: "is repeated" }
}

test "of several repeated names, the one whose second use comes first is reported" {
  mapping = checked(`{}`, `[]`, `{"lines":{"list":{"record":{"sku":"text"}}}}`)
  document = `{"lines":[{"sku":"a"},{"sku":"b","sku":"c"}],"lines":[]}`
  expect (mapping.convert_json(document) catch e { "{e}" }) == "lines[1].sku is repeated"
  expect (mapping.convert_json_ignoring_unknown(document) catch e { "{e}" })
    == "lines[1].sku is repeated"
}
